// The command line. README.md describes the office folder that every command takes.
import cli
import io
import sockets
import tasks
import ./books { Event, Fields }
import ./ledger { Column }
import ./move_commands
import ./names { Name, Spelling }
import ./office { Office }
import ./papers
import ./practice { Practice }
import ./reader { Reader }
import ./shelves
import ./worker

// Turns scanned pages into clients' tax files.
type Intake =
  // read the scanners' pages, until stopped
  | run(office: cli.File, Run)
  // show how each client's file stands
  | status(office: cli.File)
  // show where each page went
  | pages(office: cli.File, Listing)
  // say that a preparer is waiting for a file
  | wait(office: cli.File, client: Spelling, preparer: Spelling)
  // let a file go without a form
  | waive(office: cli.File, client: Spelling, form: Spelling, Waiver)
  // put right what a page was read as
  | refile(office: cli.File, page: Text, Refiling)
  // say that the reader's OTHER means NAME, where COLUMN is client or issuer
  | alias(office: cli.File, column: Column, other: Spelling, name: Spelling)
  // have the tray's failed pages read again
  | retry(office: cli.File)

data Run {
  reader: cli.Setting,    // the helper, which is given one page's path
  readers: Readers = 4,   // how many pages to read at once
  timeout: Timeout = 1m,  // how long a helper gets for one page
  tries: Tries = 3,       // how often a page is tried before it's unreadable
  pause: Duration = 15s,  // how long a scanner is idle between two stacks
  ask_after: Duration?,   // how long to wait for more of a client's paper (4h, or 0s with --once)
  once: Bool,             // stop when the scanners are empty and all is done
}

// Each reader has a task, which is started up front.
type Readers = Int where 1 <= it <= 1000
type Timeout = Duration where it > 0s
type Tries = Int where it >= 1

data Listing {
  only: papers.Pile?,  // list just the pages in this place
}

data Waiver {
  issuer: Spelling?,  // whose form, if several of that type are missing
}

data Refiling {
  client: Spelling?,  // whose page it is
  issuer: Spelling?,  // who issued its form
  form: Spelling?,    // the type of its form
  number: Int?,       // which page of that form it is
  tray: Bool,         // send it to the tray instead, and drop its fields
}
  where not tray or (client is none and issuer is none and form is none and number is none),
    "--tray takes no other option"

Intake is cli.Cli
Run is cli.Cli { reader as "--reader PROGRAM" }
Listing is cli.Cli { only as "--only" }
Waiver is cli.Cli { issuer as "--issuer NAME" }

Refiling is cli.Cli {
  client as "--client NAME", issuer as "--issuer NAME", form as "--form TYPE", number as "--page N"
}

fn work(folder: Office, run: Run) {
  options = worker.Options {
    reader: Reader { program: run.reader.setting(), timeout: run.timeout },
    readers: run.readers,
    tries: run.tries,
    pause: run.pause,
    ask_after: run.ask_after else if run.once { 0s } else { 4h },
    once: run.once,
  }

  (_, received) = sockets.until_signal([:int, :term, :hup], 10s, () => {
    // A signal makes whatever is in progress fail. The next run takes that up again.
    worker.run(folder, options) catch e {
      if not tasks.is_canceled() { fail e }
    }
  })

  if received is some(signal) { Signals.exit_with_signal(signal) }
}

fn show_status(folder: Office) {
  (lists, journal) = folder.open()
  io.write_stdout(papers.status(Practice { lists, books: journal.books }))
}

fn show_pages(folder: Office, listing: Listing) {
  (lists, journal) = folder.open()
  io.write_stdout(papers.pages(Practice { lists, books: journal.books }, listing.only))
}

fn note_wait(folder: Office, client: Str, preparer: Spelling) {
  var (lists, journal) = folder.open()
  journal.decide(books => [:awaited(Practice { lists, books }.find_client(client), preparer)])
}

fn waive(folder: Office, client: Str, form: Str, waiver: Waiver) {
  var (lists, journal) = folder.open()
  journal.decide(books => {
    view = Practice { lists, books }
    view.waive(view.find_client(client), form, waiver.issuer.map(issuer => Name(issuer)))
  })
}

fn refile(folder: Office, name: Str, refiling: Refiling) {
  move_pages(folder, view => {
    page = shelves.find_read_page(folder, view.books, name)
    Refiling { client, issuer, form, number, tray } = refiling
    if tray {
      shelves.make_room_in_tray(folder, view.books, page)
      return [:put_in_tray(page)]
    }

    [move_commands.refile(view, page, Fields { client, issuer, form, page: number })]
  })
}

fn retry(folder: Office) {
  move_pages(
    folder,
    view => move_commands.retry(view.books, page => shelves.has_file(folder, view.books, page)),
  )
}

// Saves the events that `choose` returns, and lists the pages that they moved.
fn move_pages<E>(folder: Office, choose: fn(Practice) -> List<Event> fails E) {
  var (lists, journal) = folder.open()
  var before = List<papers.Position>()
  journal.decide(books => {
    shelves.place_moved_files(folder, books)
    view = Practice { lists, books }
    view.check_catalog()
    before = papers.positions(books)
    choose(view)
  })

  report = papers.moved_pages(Practice { lists, books: journal.books }, before)
  shelves.lock_and_place_moved_files(folder, edit journal)
  io.write_stdout(report)
}

fn Intake.office(self) -> Office {
  match self {
    :run(top, _)
      | :status(top)
      | :pages(top, _)
      | :wait(top, _, _)
      | :waive(top, _, _, _)
      | :refile(top, _, _)
      | :alias(top, _, _, _)
      | :retry(top) => Office { top: top.path() }
  }
}

fn carry_out(command: Intake) {
  folder = command.office()
  match command {
    :run(_, run) => work(folder, run)
    :status(_) => show_status(folder)
    :pages(_, listing) => show_pages(folder, listing)
    :wait(_, client, preparer) => note_wait(folder, client, preparer)
    :waive(_, client, form, waiver) => waive(folder, client, form, waiver)
    :refile(_, page, refiling) => refile(folder, page, refiling)
    :alias(_, column, other, name) =>
      move_pages(folder, view => move_commands.alias(view, column, other, name))
    :retry(_) => retry(folder)
  }
}

fn main() -> u8 {
  command = cli.read<Intake>("intake") catch e { return cli.report(e) }
  carry_out(command) catch e { return io.report(1, "intake: {e}") }
  0
}
