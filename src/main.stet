// The command line. README.md describes the office folder that every command takes.
import cli
import io
import ./names { Name, Spelling }
import ./office { Office }
import ./papers
import ./practice { Practice }

// Turns scanned pages into clients' tax files.
type Intake =
  | status(office: cli.File)  // show how each client's file stands
  // say that a preparer is waiting for a file
  | wait(office: cli.File, client: Spelling, preparer: Spelling)
  // let a file go without a form
  | waive(office: cli.File, client: Spelling, form: Spelling, Waiver)

data Waiver {
  issuer: Spelling?,  // whose form, if several of that type are missing
}

Intake is cli.Cli
Waiver is cli.Cli { issuer as "--issuer NAME" }

fn show_status(folder: Office) {
  (lists, journal) = folder.open()
  io.write_stdout(papers.status(Practice { lists, books: journal.books }))
}

fn note_wait(folder: Office, client: Str, preparer: Spelling) {
  var (lists, journal) = folder.open()
  journal.decide(books => [:awaited(Practice { lists, books }.find_client(client), preparer)])
}

fn waive(folder: Office, client: Str, form: Str, waiver: Waiver) {
  var (lists, journal) = folder.open()
  journal.decide(books => {
    view = Practice { lists, books }
    view.waive(view.find_client(client), form, waiver.issuer.map(issuer => Name(issuer)))
  })
}

fn carry_out(command: Intake) {
  match command {
    :status(top) => show_status(Office { top: top.path() })
    :wait(top, client, preparer) => note_wait(Office { top: top.path() }, client, preparer)
    :waive(top, client, form, waiver) => waive(Office { top: top.path() }, client, form, waiver)
  }
}

fn main() -> u8 {
  command = cli.read<Intake>("intake") catch e { return cli.report(e) }
  carry_out(command) catch e { return io.report(1, "intake: {e}") }
  0
}
