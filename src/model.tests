// A plain model of one client's file, written from NOTES.md. It shares no code with the program.

// These are the rows of `samples.forms_csv`.
pub table Edition | title: Str    | family: Str | rank: Int | length: Int {
  w2              | "W-2"         | "W-2"       | 0         | 1
  w2c             | "W-2c"        | "W-2"       | 1         | 1
  k1              | "K-1"         | "K-1"       | 0         | 2
  k1_amended      | "K-1 amended" | "K-1"       | 1         | 2
  k1_final        | "K-1 final"   | "K-1"       | 2         | 2
  payout          | "1099-SA"     | "1099-SA"   | 0         | 1
  deposits        | "5498-SA"     | "5498-SA"   | 0         | 1
  mortgage        | "1098"        | "1098"      | 0         | 1
  bill            | "Tax bill"    | "Tax bill"  | 0         | 2
}

pub data Form { issuer: Text, edition: Edition }
pub data Page { form: Form, number: Int }
pub data Want { family: Text, issuer: Text? }

// A line of a letter, with the pages that answer it.
pub data Line { want: Want, issuer: Text?, text: Text, form: Form, numbers: List<Int> }

pub data File {
  client: Text,
  listed: List<Want>,
  pages: List<Page> = [],  // Without duplicates.
  waived: List<Want> = [],
  asked: List<Line> = [],
}

pub fn Form.numbers(self) -> List<Int> { List.filled_by(@edition.length, index => index + 1) }

pub fn Form.want(self) -> Want { Want { family: @edition.family, issuer: @issuer } }

fn Form.meets(self, want: Want) -> Bool {
  @edition.family == want.family and (want.issuer is none or want.issuer == @issuer)
}

pub fn File.text_of(self, page: Page) -> Text {
  "{@client}/{page.form.issuer}/{page.form.edition.title}/{page.number}"
}

fn File.lacks(self, form: Form) -> List<Int> {
  form.numbers().filter(number => not @pages.has(Page { form, number }))
}

fn File.is_latest(self, form: Form) -> Bool {
  not @pages.any(
    page => page.form.want() == form.want() and page.form.edition.rank > form.edition.rank
  )
}

// Returns the pages that a preparer should get.
pub fn File.contents(self) -> List<Page> {
  @pages.filter(page => @is_latest(page.form) and @lacks(page.form).is_empty())
}

pub fn File.receive(edit self, page: Page) {
  if @pages.has(page) { return }
  @pages.push(page)
  if @lacks(page.form).is_empty() { @waived.retain(want => not page.form.meets(want)) }
}

fn File.missing(self) -> List<Want> {
  var wants = copy @listed
  for page in @pages {
    wants.push_unique(page.form.want())
    if page.form.edition is :payout {
      wants.push_unique(Want { family: "5498-SA", issuer: page.form.issuer })
    }

    if page.form.edition is :mortgage {
      wants.push_unique(Want { family: "Tax bill", issuer: none })
    }
  }

  wants.filter(want => not @waived.has(want) and not @contents().any(page => page.form.meets(want)))
}

pub fn File.owed(self) -> List<Line> {
  missing = @missing()
  missing
    .filter(
      want => want.issuer is not none or missing.count(each => each.family == want.family) == 1
    )
    .map(want => @line_for(want))
}

fn File.line_for(self, want: Want) -> Line {
  if @pages.first_where(page => page.form.meets(want) and @is_latest(page.form)) is some(page) {
    (form, numbers) = (page.form, @lacks(page.form))
    text = "page {numbers[0]} of {form.edition.title} from {form.issuer}"  // No form has three.
    return Line { want, issuer: form.issuer, text, form, numbers }
  }

  edition = Edition.all.first_where(each => each.title == want.family) else panic("it has a row")
  form = Form { issuer: want.issuer else "City", edition }
  text = if want.issuer is some(issuer) { "{want.family} from {issuer}" } else { "{want.family}" }
  Line { want, issuer: want.issuer, text, form, numbers: form.numbers() }
}

pub fn File.waive(edit self, line: Line) {
  @waived.append(@missing().filter(want => @line_for(want).text == line.text))
}

// A line that names no issuer asks for the rest of anybody's form, until one has come whole.
fn File.asks_for(self, earlier: Line, line: Line) -> Bool {
  is_open_to_anyone = earlier.issuer is none and @missing().has(earlier.want)
  earlier.form.edition == line.form.edition
    and (earlier.want == line.want
      or (is_open_to_anyone and @pages.any(page => page.form == line.form)))
}

// Returns the lines of the letter that's due, if one is.
pub fn File.ask(edit self) -> List<Text>? {
  owed = @owed()
  if owed.all(line => @asked.any(earlier => @asks_for(earlier, line))) { return none }
  @asked.append(owed)
  owed.map(line => copy line.text).sorted()
}
