// Takes deliveries away as people do, and reads them, for the tests that run the real main.
import server/scenarios { read_file, remove_file }
import ./scene { files_in }

pub type Kind = file | notice | letter

// The names are as its path has them. `text` is the letter, the notice or the file's cover.
pub data Delivered {
  kind: Kind,
  number: Text,
  client: Text,
  preparer: Text,  // It's empty for a letter.
  text: Text = "",
  pages: List<Text> = [],  // Sorted.
}

// A line of a list.
pub data Item { heading: Text, text: Text }

// Returns the deliveries in the order that they went out. `is_wanted` sees only what a path tells.
pub fn take_deliveries(is_wanted: fn(Delivered) -> Bool) -> List<Delivered> {
  var taken = Map<Text, Delivered>()
  for folder in ["ready", "requests"] {
    for name in files_in(folder) {
      path = "{folder}/{name}"
      named = named_by(path)
      if not is_wanted(named) { continue }
      text = read_file("o/{path}") else panic("it was listed")
      remove_file("o/{path}")

      // If two deliveries wrongly share a number, a test has to see both.
      key = "{named.number} {named.kind} {named.client} {named.preparer}"
      edit found = taken.get_or_insert(key, named)
      if named.kind is :file and not name.ends_with("/cover.txt") {
        found.pages = (found.pages + [text]).sorted()
      } else {
        found.text = text
      }
    }
  }

  expect taken.all((_, found) => not found.text.is_empty())
  taken.keys().sorted().map(key => taken[key])
}

fn named_by(path: Str) -> Delivered {
  (kind, preparer, title) = match path.split('/').list() {
    ["requests", name] => (Kind.letter, "", name.strip_suffix(".txt"))
    ["ready", preparer, name] => (Kind.notice, preparer, name.strip_suffix("-notice.txt"))
    ["ready", preparer, name, _] => (Kind.file, preparer, name)
    else => panic("{path} is out of place")
  }

  some((number, some(client))) = title?.cut('-') else panic("{path} is misnamed")
  Delivered { kind, number, client, preparer }
}

// Returns what it says below its title.
pub fn Delivered.body(self) -> Text { (@text.cut_text("\n\n").1 else "").trim_suffix("\n") }

pub fn Delivered.items(self) -> List<Item> {
  @body().split_text("\n\n").flat_map(section => {
    lines = section.lines()
    lines[1..].map(line => Item {
      heading: lines[0],
      text: line.strip_prefix("  - ") else panic("{line} isn't an item"),
    })
  })
}

// Takes away a client's letters, and returns the items of each.
pub fn take_letters(client: Str) -> List<List<Text>> {
  take_deliveries(one => one.kind is :letter and one.client == client.lower_ascii())
    .map(letter => letter.items().map(item => item.text).sorted())
}

// Takes away a client's files and notices.
pub fn take_ready_of(client: Str) -> List<Delivered> {
  take_deliveries(one => one.kind is not :letter and one.client == client.lower_ascii())
}

// Takes away every file and notice, and returns each as one line, with its preparer and its body.
pub fn take_ready() -> List<Text> {
  take_deliveries(one => one.kind is not :letter)
    .map(one => "{one.preparer}: {one.body().words().list().join(" ")}")
}
