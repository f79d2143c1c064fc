// An office on a simulated machine, for the tests that run the real main.
import io
import json
import tasks
import server/scenarios { main_host, read_file, run_command, wait, write_file }
import ./main
import ./samples

pub const last_year = """
  client,preparer,issuer,form
  Ann,Pat,Acme,W-2
  Ann,Pat,Oak,K-1
  Bo,Sam,Acme,W-2
  Bo,Sam,Elm,W-2
  """

pub fn in_office(scene: fn()) {
  scenarios.run(
    main.main,
    autostart: false,
    files: [("o/forms.csv", samples.forms_csv), ("o/last-year.csv", last_year)],
    other_programs: _ => read_page() catch _ { 1 },
    scene,
  )
}

// The reader helper, which takes five seconds. A page's text is its four fields with slashes
// between them, "smudged" if the helper should hang, or "doodle" if its answer should be no use. It
// fails on any other.
fn read_page() -> u8 {
  [file] = Env.args() else return 2
  text = io.read_text("{file}")
  if tasks.sleep(if text == "smudged" { 24h } else { 5s }) is not :woke { return 1 }
  if text == "doodle" { return 0 }
  [client, issuer, form, number] = text.split('/').list() else return 3
  page = number.to_int() else return 3
  Console.print(
    json.object()
      .put("client", client)
      .put("issuer", issuer)
      .put("form", form)
      .put("page", page)
      .finish()
  )
  0
}

// Feeds a stack of pages through a scanner, which numbers each stack's files from 0.
pub fn scan(scanner: Str, pages: [Str]) {
  for index, page in pages {
    write_file("o/scanners/{scanner}/{index.zero_pad(3)}.png", page)
    wait(10ms)
  }
}

pub const run = "run o --reader ocr"

pub fn run_once(options: Str = "") { expect run_command("{run} --once {options}").exit_code == 0 }

pub fn status() -> Text { run_command("status o").stdout }

// Returns the paths of the files below one of the office's folders.
pub fn files_in(folder: Str) -> List<Text> {
  paths = main_host().edit_disk(disk => disk.files.keys())
  paths.filter_map(path => copy path.strip_prefix("o/{folder}/")).sorted()
}

// Returns what those files hold, sorted, except for covers.
pub fn texts_in(folder: Str) -> List<Text> {
  names = files_in(folder).filter(name => not name.ends_with("cover.txt"))
  names.filter_map(name => read_file("o/{folder}/{name}")).sorted()
}

// Runs a command that moves pages, and returns each row that it prints, without its scanner's name.
pub fn moved(command: Str) -> List<Text> {
  outcome = run_command(command)
  expect outcome.exit_code == 0 and outcome.stdout.starts_with("PAGE")
  outcome.stdout.lines()[1..].map(row => {
    words = row.words().list()
    "{words[0]} {words[2..].join(" ")}"
  })
}
