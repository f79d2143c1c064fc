// Several clients' paper, waivers and waits over several days, with kills, against the plain model.
import random
import server/scenarios { read_file, run_command, start_command, wait, write_file }
import ./model { Edition, Entry, File, Form, Heading, Page, Want }
import ./pickup { Delivered, take_letters, take_ready_of }
import ./scene { files_in, in_office, run, run_once, scan, status, texts_in }

with scenarios

// The lists are short, so that files are often complete.
const last_year = "client,preparer,issuer,form\nAnn,Pat,Oak,K-1\nBo,Sam,,W-2"

table Person | spelling: Str | preparer: Str {
  ann        | "Ann"         | "pat"
  bo         | "Bo"          | "sam"
}

// What a client may bring. With no number, it's the whole form.
table Paper    | issuer: Str | edition: Edition | number: Int? {
  k1           | "Oak"       | :k1              | none
  k1_first     | "Oak"       | :k1              | 1
  k1_second    | "Oak"       | :k1              | 2
  amended      | "Oak"       | :k1_amended      | none
  amended_half | "Oak"       | :k1_amended      | 1
  final_half   | "Oak"       | :k1_final        | 2
  other_k1     | "Elm"       | :k1              | 1
  w2           | "Oak"       | :w2              | none
  w2c          | "Oak"       | :w2c             | none
  other_w2     | "Elm"       | :w2              | none
  payout       | "Bank"      | :payout          | none
  mortgage     | "Bank"      | :mortgage        | none
  bill_half    | "Town"      | :bill            | 1
  other_bill   | "City"      | :bill            | none
  other_half   | "City"      | :bill            | 2
}

type Choice = Int where 0 <= it <= 3
type Seconds = Int where 0 <= it <= 15

type Deed =
  | bring(Person, Paper)
  | bring_all_that_is_owed(Person)
  | bring_a_blank_page
  | bring_an_unlisted_page(Person)
  | waive(Person, Choice)
  | wait_for(Person)

type Deeds = List<Deed> where it.size <= 5
data Day { deeds: Deeds, kill_after: Seconds? = none }
type Days = List<Day> where it.size <= 6

data Client { file: File, is_awaited: Bool = false, handed: Folder? = none, told: List<Entry> = [] }
data Folder { preparer: Text, pages: List<Text> }

// A folder with what its cover says, or a notice, which has no pages.
data Delivery { folder: Folder, is_notice: Bool, entries: List<Entry> }

data Season { clients: List<Client>, scanned: List<Text> = [] }

fn Season.new() -> Season {
  ann = File { client: "Ann", listed: [Want { family: "K-1", issuer: "Oak" }] }
  bo = File { client: "Bo", listed: [Want { family: "W-2", issuer: none }] }
  Season { clients: [Client { file: ann }, Client { file: bo }] }
}

// Each deed's paper is a stack of its own. It's read only after all of the day's commands.
fn Season.live(edit self, day: Day) {
  var brought = List<(Person, Page)>()
  for index, deed in day.deeds {
    var stack = List<Text>()
    for (person, page) in @carry_out(deed) {
      stack.push(@clients[Int(person)].file.text_of(page))
      brought.push((person, page))
    }

    if deed is :bring_a_blank_page { stack.push("blank") }
    if deed is :bring_an_unlisted_page(person) { stack.push("{person.spelling}/Fund/W-9/1") }
    scan("{index}", stack.map(text => text[..]))
    @scanned.append(stack)
  }

  if day.kill_after is some(seconds) {
    worker = start_command("{run} --once --tries 1 --readers 2")
    wait(1s * seconds)
    worker.signal(:kill)
    expect worker.wait_for_exit(5s) is not none
  }

  run_once("--tries 1 --readers 2")
  for (person, page) in brought { @clients[Int(person)].file.receive(page) }
  for person in Person.all {
    @clients[Int(person)].check_deliveries(person, day.deeds.size <= 1)
    expect shown_as_missing(person)
      == @clients[Int(person)].file.owed().map(line => copy line.text).sorted()
    expect take_letters(person.spelling)
      == [@clients[Int(person)].file.ask()].filter_map(letter => letter)
  }

  @check_pages()
}

// Returns the pages that were brought.
fn Season.carry_out(edit self, deed: Deed) -> List<(Person, Page)> {
  match deed {
    :bring(person, paper) => {
      form = Form { issuer: paper.issuer, edition: paper.edition }
      numbers = form.numbers().filter(number => paper.number is none or paper.number == number)
      return numbers.map(number => (person, Page { form, number }))
    }
    :bring_all_that_is_owed(person) => return @clients[Int(person)].file.owed()
      .flat_map(line => line.numbers.map(number => (person, Page { form: line.form, number })))
    :bring_a_blank_page => {}
    :bring_an_unlisted_page(person) => @clients[Int(person)].file.in_tray += 1
    :waive(person, choice) => {
      edit file = @clients[Int(person)].file
      owed = file.owed()
      if owed.is_empty() {
        expect run_command("waive o {person.spelling} K-1").exit_code == 1
      } else {
        line = owed[choice % owed.size]
        issuer = line.issuer.map(name => "--issuer {name}") else ""
        expect run_command("waive o {person.spelling} '{line.want.family}' {issuer}").exit_code == 0
        file.waive(line)
      }
    }
    :wait_for(person) => {
      expect run_command("wait o {person.spelling} Kim").exit_code == 0
      @clients[Int(person)].is_awaited = true
    }
  }

  []
}

// On a day of several deeds, a notice may go out between them. Only a quiet day's is known exactly.
fn Client.check_deliveries(edit self, person: Person, is_quiet_day: Bool) {
  preparer = if @is_awaited { "kim" } else { person.preparer }
  wanted = Folder { preparer, pages: @file.contents().map(page => @file.text_of(page)).sorted() }
  is_complete = @file.owed().is_empty()
  is_due = is_complete and (@handed != wanted or @file.is_left_waiting(@told))
  deliveries = take_ready_of(person.spelling).map(taken => Delivery {
    folder: Folder { preparer: taken.preparer, pages: taken.pages },
    is_notice: taken.kind is :notice,
    entries: entries_in(taken, person),
  })

  // Only an awaited file may go out before all of the day's paper has been read.
  if not @is_awaited {
    folders = deliveries.filter(each => not each.is_notice)
    expect folders.map(each => each.folder) == if is_due { [wanted] } else { [] }
    expect folders.all(each => in_order(each.entries) == in_order(@file.remarks()))
  }

  if is_quiet_day {
    news: List<Entry> = if not is_due {
      in_order(@file.news(@told))
    } else if @handed?.preparer != preparer {
      heading: Heading = if @awaits_a_form() { :complete } else { :reassigned }
      [Entry { heading, text: "the file goes to Kim" }]
    } else {
      []
    }

    notices = deliveries.filter(each => each.is_notice).map(each => in_order(each.entries))
    expect notices == if @handed is none or news.is_empty() { [] } else { [news] }
  }

  var is_warned = false
  for Delivery { folder, is_notice, entries } in deliveries {
    if is_notice {
      expect @handed?.preparer == folder.preparer and not entries.is_empty()
      is_warned = entries.any(entry => entry.heading is :complete | :reassigned)
    } else {
      expect replace(edit is_warned, false) == (@handed is some(last) and last.preparer != preparer)
      expect @handed != folder or @awaits_a_form()
      expect @handed?.preparer == preparer or not @awaits_a_form()
      expect folder.preparer == preparer
      pages = @file.pages.filter(page => folder.pages.has(@file.text_of(page)))
      expect pages.size == folder.pages.size and File { ..@file, pages }.contents() == pages
      (@handed, @told) = (folder, [])
    }

    @file.hear(edit @told, entries)
  }

  if is_complete { expect @handed == wanted and not @awaits_a_form() }

  if @handed is not none { expect @file.news(@told) == [] }
}

fn Client.awaits_a_form(self) -> Bool { @told.any(entry => entry.heading is :missing) }

fn in_order(entries: [Entry]) -> List<Entry> {
  entries.sorted_by(entry => (Int(entry.heading), entry.text[..]))
}

fn Season.check_pages(self) {
  filed = @clients.sum(client => client.file.pages.size)
  readable = @scanned.filter(text => text != "blank" and not text.contains("W-9"))
  (duplicates, unreadable) = (readable.size - filed, @scanned.size - readable.size)
  expect status()
    .ends_with(": {filed} in forms, {duplicates} duplicate, {unreadable} unreadable, 0 unread\n")
  expect texts_in("pages") == readable.sorted()
  expect files_in("unreadable").size == unreadable
}

fn shown_as_missing(person: Person) -> List<Text> {
  report = status()
  (_, some(items)) = report.lines()[Int(person) + 1].cut_text("missing ") else return []
  items.cut_text(" (").0.split_text("; ").map(item => copy item).sorted()
}

// Expects each line that names a file to name the right one.
fn entries_in(taken: Delivered, person: Person) -> List<Entry> {
  var entries = List<Entry>()
  for item in taken.items() {
    heading = Heading.all.first_where(each => each.title == item.heading) else continue
    (text, path) = item.text.cut_text(" (")
    entries.push(Entry { heading, text })
    if heading is :missing | :waived | :complete | :reassigned { continue }
    page = read_file("o/{(path else "").trim_suffix(")")}") else ""
    expect page.split('/').list() is [client, issuer, form, number]
      and client == person.spelling
      and text == "page {number} of {form} from {issuer}"
  }

  entries
}

fn live_season(days: [Day]) {
  in_office(() => {
    write_file("o/last-year.csv", last_year)
    var season = Season()
    for day in days { season.live(day) }
  })
}

test "over a few days, the worker agrees with a plain model" (days: Days) { live_season(days) }

// Generated lists are mostly too short for a form to be waived, brought and then corrected. So this
// draws long seasons, each with just a few kinds of paper.
test "over a long season, the worker agrees with a plain model" (seed: u32) {
  set_time_limit(120s)
  var rng = random.new(seed)
  papers = rng.sample(Paper.all, 5)
  live_season(List.filled_by(12, _ => {
    deeds = List.filled_by(rng.between(1, 4), _ => draw_deed(edit rng, papers))
    Day { deeds, kill_after: if rng.chance(0.3) { rng.below(16) } else { none } }
  }))
}

fn draw_deed(edit rng: random.Rng, papers: [Paper]) -> Deed {
  person = Person.all[rng.below(2)]
  match rng.below(32) {
    0 => :wait_for(person)
    1 => :bring_a_blank_page
    2..=4 => :bring_all_that_is_owed(person)
    5..=12 => :waive(person, rng.below(4))
    13 | 14 => :bring_an_unlisted_page(person)
    else => :bring(person, papers[rng.below(papers.size)])
  }
}
