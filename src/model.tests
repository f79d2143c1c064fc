// A plain model of one client's file, written from README.md and NOTES.md. It shares no code with
// the program.

// These are the rows of `samples.forms_csv`.
pub table Edition | title: Str    | family: Str | rank: Int | length: Int {
  w2              | "W-2"         | "W-2"       | 0         | 1
  w2c             | "W-2c"        | "W-2"       | 1         | 1
  k1              | "K-1"         | "K-1"       | 0         | 2
  k1_amended      | "K-1 amended" | "K-1"       | 1         | 2
  k1_final        | "K-1 final"   | "K-1"       | 2         | 2
  payout          | "1099-SA"     | "1099-SA"   | 0         | 1
  deposits        | "5498-SA"     | "5498-SA"   | 0         | 1
  mortgage        | "1098"        | "1098"      | 0         | 1
  bill            | "Tax bill"    | "Tax bill"  | 0         | 2
}

pub data Form { issuer: Text, edition: Edition }
pub data Page { form: Form, number: Int }
pub data Want { family: Text, issuer: Text? }

// A line of a letter, with the pages that answer it.
pub data Line { want: Want, issuer: Text?, text: Text, form: Form, numbers: List<Int> }

pub data File {
  client: Text,
  listed: List<Want>,
  pages: List<Page> = [],  // Without duplicates.
  duplicates: List<Page> = [],
  in_tray: Size = 0,  // Each is the same page, of a type that forms.csv lacks.
  waived: List<Want> = [],
  asked: List<Line> = [],
}

pub fn Form.numbers(self) -> List<Int> { List.filled_by(@edition.length, index => index + 1) }

pub fn Form.want(self) -> Want { Want { family: @edition.family, issuer: @issuer } }

fn Want.text(self) -> Text {
  if @issuer is some(issuer) { "{@family} from {issuer}" } else { "{@family}" }
}

fn Page.text(self) -> Text {
  "page {@number} of {@form.edition.title} from {@form.issuer}"
}

fn Form.meets(self, want: Want) -> Bool {
  @edition.family == want.family and (want.issuer is none or want.issuer == @issuer)
}

pub fn File.text_of(self, page: Page) -> Text {
  "{@client}/{page.form.issuer}/{page.form.edition.title}/{page.number}"
}

fn File.lacks(self, form: Form) -> List<Int> {
  form.numbers().filter(number => not @pages.has(Page { form, number }))
}

fn File.is_latest(self, form: Form) -> Bool {
  not @pages.any(
    page => page.form.want() == form.want() and page.form.edition.rank > form.edition.rank
  )
}

// Returns the pages that a preparer should get.
pub fn File.contents(self) -> List<Page> {
  @pages.filter(page => @is_latest(page.form) and @lacks(page.form).is_empty())
}

pub fn File.receive(edit self, page: Page) {
  if @pages.has(page) { return @duplicates.push(page) }
  @pages.push(page)
  if @lacks(page.form).is_empty() { @waived.retain(want => not page.form.meets(want)) }
}

fn File.absent(self) -> List<Want> {
  var wants = copy @listed
  for page in @pages {
    wants.push_unique(page.form.want())
    if page.form.edition is :payout {
      wants.push_unique(Want { family: "5498-SA", issuer: page.form.issuer })
    }

    if page.form.edition is :mortgage {
      wants.push_unique(Want { family: "Tax bill", issuer: none })
    }
  }

  wants.filter(want => not @contents().any(page => page.form.meets(want)))
}

fn File.missing(self) -> List<Want> { @absent().filter(want => not @waived.has(want)) }

pub fn File.excused(self) -> List<Want> { @absent().filter(want => @waived.has(want)) }

pub fn File.owed(self) -> List<Line> {
  missing = @missing()
  missing
    .filter(
      want => want.issuer is not none or missing.count(each => each.family == want.family) == 1
    )
    .map(want => @line_for(want))
}

fn File.line_for(self, want: Want) -> Line {
  if @pages.first_where(page => page.form.meets(want) and @is_latest(page.form)) is some(page) {
    (form, numbers) = (page.form, @lacks(page.form))
    text = "page {numbers[0]} of {form.edition.title} from {form.issuer}"  // No form has three.
    return Line { want, issuer: form.issuer, text, form, numbers }
  }

  edition = Edition.all.first_where(each => each.title == want.family) else panic("it has a row")
  form = Form { issuer: want.issuer else "City", edition }
  Line { want, issuer: want.issuer, text: want.text(), form, numbers: form.numbers() }
}

pub fn File.waive(edit self, line: Line) {
  @waived.append(@missing().filter(want => @line_for(want).text == line.text))
}

// A line that names no issuer asks for the rest of anybody's form, until one has come whole.
fn File.asks_for(self, earlier: Line, line: Line, number: Int) -> Bool {
  is_open_to_anyone = earlier.issuer is none and @missing().has(earlier.want)
  earlier.form.edition == line.form.edition
    and earlier.numbers.has(number)
    and (earlier.issuer is none or earlier.issuer == line.issuer)
    and (earlier.want == line.want
      or (is_open_to_anyone and @pages.any(page => page.form == line.form)))
}

// Returns the lines of the letter that's due, if one is.
pub fn File.ask(edit self) -> List<Text>? {
  owed = @owed()
  is_all_asked = owed.all(
    line => line.numbers.all(number => @asked.any(earlier => @asks_for(earlier, line, number)))
  )
  if is_all_asked { return none }
  @asked.append(owed)
  owed.map(line => copy line.text).sorted()
}

pub table Heading | title: Str {
  missing         | "Now missing:"
  waived          | "Waived:"
  held            | "Held for waived forms:"
  duplicate       | "Set aside as duplicates:"
  tray            | "In the tray:"
  complete        | "Complete again:"
  reassigned      | "Reassigned:"
}

// A line of a cover or a notice, without the name of its page's file.
pub data Entry { heading: Heading, text: Text }

// A missing form is the same news whichever of its pages it lacks.
fn Entry.topic(self) -> Entry {
  if @heading is not :missing { return self }
  Entry { ..self, text: @text.cut_text(" of ").1 else @text }
}

// Returns whether this waiver takes back an earlier line that said that its form was missing.
fn Entry.settles(self, earlier: Entry) -> Bool {
  earlier.heading is :missing
    and Edition.all.any(
      edition => earlier.topic().text.replace(edition.title, edition.family) == @text
    )
}

// Returns what a cover would list besides the forms.
pub fn File.remarks(self) -> List<Entry> {
  excused = @excused()
  held = @pages.filter(page => excused.has(page.form.want()))
  excused.map(want => Entry { heading: :waived, text: want.text() })
    + held.map(page => Entry { heading: :held, text: page.text() })
    + @duplicates.map(page => Entry { heading: :duplicate, text: page.text() })
    + List.filled(@in_tray, Entry { heading: :tray, text: "page 1 of W-9 from Fund" })
}

// Returns what a preparer who has been told these things has yet to hear.
pub fn File.news(self, told: [Entry]) -> List<Entry> {
  var news = @remarks(), topics = told.map(entry => entry.topic())
  for entry in told {
    if news.find(entry) is some(at) { _ = news.remove(at) }
  }

  for line in @owed() {
    entry = Entry { heading: :missing, text: line.text }
    is_part_of_anyones = line.form.edition.rank == 0
      and topics.has(Entry { heading: :missing, text: line.want.family })
      and @missing().has(Want { ..line.want, issuer: none })
      and @pages.any(page => page.form == line.form)
    if not topics.has(entry.topic()) and not is_part_of_anyones { news.push(entry) }
  }

  news
}

// Adds a notice to what a preparer has been told, and expects none of it to be old.
pub fn File.hear(self, edit told: List<Entry>, notice: [Entry]) {
  if notice.any(entry => entry.heading is :complete) {
    return told.retain(entry => entry.heading is not :missing)
  }

  for waiver in notice.filter(entry => entry.heading is :waived) {
    told.retain(entry => not waiver.settles(entry))
  }

  for entry in notice {
    times = told.count(earlier => earlier.topic() == entry.topic())
    expect times
      < if entry.heading is :duplicate | :tray {
        @remarks().count(each => each == entry)
      } else {
        1
      }

    told.push(entry)
  }
}

// Returns whether a preparer would still take a form for missing, even after hearing the news.
pub fn File.is_left_waiting(self, told: [Entry]) -> Bool {
  waivers = @news(told).filter(entry => entry.heading is :waived)
  told.any(entry => entry.heading is :missing and not waivers.any(waiver => waiver.settles(entry)))
}
