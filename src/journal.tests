import system { FakeDisk }
import tasks
import ./names { Name }

with Fs, Disk, FileInfo, FileControl = FakeDisk.new()

fn waits(client: Str) -> Event { :awaited(Name(client), "Pat") }

fn saved_clients() -> Text {
  Journal.open("journal").books.awaited_by.map((client, _) => copy client.key).sorted().join(" ")
}

fn write_two_lines() {
  var journal = Journal.open("journal")
  journal.record([waits("a")])
  journal.record([waits("b"), waits("c")])
}

test "several writers at once lose nothing" {
  simulate(only: [], () => tasks.each_index(3, writer => {
    var journal = Journal.open("journal")
    for turn in 0..2 { journal.record([waits("{writer}{turn}")]) }
  }))

  expect saved_clients() == "00 01 10 11 20 21"
}

test "a torn last line is dropped whole, and writing goes on" {
  write_two_lines()
  kept = io.read("journal").size - each(1..70)
  Fs.files["journal"].truncate(kept)
  var journal = Journal.open("journal")
  journal.record([waits("d")])
  expect saved_clients() == "a d"
}

test "damage before the last line is refused, and the file is left alone" {
  write_two_lines()
  offset = each(0, 8, 20)
  Fs.files["journal"][offset] = '#'
  damaged = io.read("journal")
  expect saved_clients() fails Damage(:bad_line(0))
  expect io.read("journal") == damaged
}

test "a journal whose line endings were converted is refused, and not emptied" {
  write_two_lines()
  converted = io.read_text("journal").replace("\n", "\r\n")
  io.save("journal", converted)
  expect saved_clients() fails Damage(:bad_line(0))
  expect io.read_text("journal") == converted
}

test "a dropped or repeated line is refused" {
  write_two_lines()
  text = io.read_text("journal")
  io.save("journal", each(text + text, "{text.lines()[1]}\n"))
  expect saved_clients() fails Damage(:bad_line(_))
}

test "a journal that reads a page that was never scanned is refused" {
  body = `0 [{"rejected":[0,"blank"]}]`
  io.save("journal", "{checksum(body)} {body}\n")
  expect saved_clients() fails Damage(:bad_line(0))
}

test "a writer stops if the journal is removed" {
  write_two_lines()
  var journal = Journal.open("journal")
  io.remove("journal")
  expect journal.catch_up() fails Damage(:replaced)
}
