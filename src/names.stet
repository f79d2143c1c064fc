// The names of clients, issuers, form types and preparers. Readers and people spell one name in
// several ways, so the rules compare a `Name`, and a spelling is only for showing.
import json { Json }
import unicode

// A name without its case or its extra spaces.
pub type Name { pub readonly key: Text }
pub Name is Json

pub fn Name.new(spelling: Str) -> Name { Name { key: unicode.name_key(tidy(spelling)) } }

pub type Spelling = Text where is_spelling(it), "must be printable text that isn't blank"

pub fn is_spelling(text: Str) -> Bool {
  words = tidy(text)
  not words.is_empty() and not words.char_list().any(char => char.is_unsafe_to_print())
}

pub fn tidy(spelling: Str) -> Text { unicode.words(spelling).join(" ") }

// The first spelling that was seen of each name.
pub type Spellings { first: Map<Name, Text> }

pub fn Spellings.new() -> Spellings { Spellings { first: Map() } }

pub fn Spellings.learn(edit self, spelling: Str) -> Name {
  claim result == Name(spelling)

  name = Name(spelling)
  if not @first.has(name) { @first[name] = tidy(spelling) }
  name
}

pub fn Spellings.get(self, name: Name) -> Text? { @first.get(name) }

const max_slug_bytes = 80

// Turns any name into a short part of a file name. Two names may have the same slug.
pub fn Name.slug(self) -> Text {
  parts = unicode.split_where(@key, char => not (unicode.is_letter(char) or char.is_digit()))
  slug = parts.filter(part => not part.is_empty()).join("-")
  if slug.is_empty() { "unnamed" } else { slug.first_bytes(max_slug_bytes) }
}

expect Name("  ANN \t Lee") == Name("ann lee") and Name("W-2") != Name("W-2c")
expect is_spelling("Zoë\nO'Neil") and not is_spelling(" ") and not is_spelling("a\u{1b}[2J")
expect Name("../Zoë O'Neil, Jr.").slug() == "zoë-o-neil-jr" and Name("..").slug() == "unnamed"
