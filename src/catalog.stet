// The form types that the practice knows, from forms.csv.
import csv
import system
import ./names { Name, Spelling, Spellings }

// A form has a slot for each of its pages, so a mistyped length mustn't use up the memory.
pub type PageCount = Int where 1 <= it <= 10_000

pub data FormType {
  pages: PageCount,
  original: Name,     // The type that this is an edition of, which may be itself.
  corrections: Size,  // 0 for an original, 1 for its correction, 2 for a correction of that…
  implies: List<Implication>,
}

// The implied form comes from the issuer of the form that implies it, unless `from_anyone` is set.
pub data Implication { original: Name, from_anyone: Bool }

pub type Catalog = Map<Name, FormType>

pub fn has_page(types: Catalog, name: Name, number: Int) -> Bool {
  types.get(name) is some(form_type) and 1 <= number <= form_type.pages
}

// Something in one of the operator's lists that has to be mended.
pub data Mistake { message: Text }

Mistake is Shown {
  fn text(self) -> LogLine { system.unquoted_line(@message) }
}

data Row { form: Spelling, pages: PageCount, corrects: Spelling?, implies: Text = "" }
Row is csv.Csv

// The last two columns may be left out, unless there's a heading that could be one of them
// mistyped.
fn decode_rows(text: Str) -> List<Row> {
  headings = csv.named_reader(text, ',').names
  are_all_known =
    headings.all(heading => heading.trim() is "form" | "pages" | "corrects" | "implies")
  allow_missing: [Str] = if are_all_known { ["corrects", "implies"] } else { [] }
  csv.decode<Row>(text, ',', csv.RecordOptions { trim_cells: true, allow_missing })
}

pub fn parse(text: Str, edit spellings: Spellings) -> Catalog {
  decoded = decode_rows(text) catch e { fail Mistake { message: "{e}" } }

  var rows = Map<Name, Row>(), corrected = Set<Name>()
  for row in take decoded {
    name = spellings.learn(row.form)
    if rows.has(name) { fail Mistake { message: "{row.form} is listed twice" } }

    // Two corrections of one form would have no order, so neither could replace the other.
    if row.corrects is some(earlier) and not corrected.add(Name(earlier)) {
      fail Mistake { message: "two forms correct {earlier}" }
    }

    rows[name] = row
  }

  var types = Map<Name, FormType>()
  for name, row in rows {
    editions = lineage(rows, row.form)
    var implies = List<Implication>()
    for edition in editions {
      implies.append(parse_implications(rows, rows[edition].implies))
    }

    corrections = editions.size - 1
    types[name] = FormType { pages: row.pages, original: editions[0], corrections, implies }
  }

  types
}

// Returns a form's editions, from its original up to the form itself.
fn lineage(rows: Map<Name, Row>, form: Str) -> List<Name> {
  var editions = List<Name>(), spelling: Text = form
  loop {
    name = Name(spelling)
    row = rows.get(name) else fail Mistake { message: "{spelling} has no row of its own" }
    if editions.has(name) { fail Mistake { message: "{spelling} corrects itself" } }
    editions.insert(0, name)
    spelling = row.corrects else return editions
  }
}

// Reads a cell such as "5498-SA; Property tax bill from anyone".
fn parse_implications(rows: Map<Name, Row>, cell: Str) -> List<Implication> {
  var implications = List<Implication>()
  for entry in cell.split(';') {
    words = names.tidy(entry)
    if words.is_empty() { continue }
    form = words.trim_suffix(" from anyone")
    implications.push(Implication { original: lineage(rows, form)[0], from_anyone: form != words })
  }

  implications
}
