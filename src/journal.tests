import random
import system { FakeDisk }
import tasks
import ./books { Handover }
import ./checklist { Need }
import ./names { Name }
import ./samples

with Fs, Disk, FileInfo, FileControl = FakeDisk.new()

fn waits(client: Str) -> Event { :awaited(Name(client), "Pat") }

fn saved_clients() -> Text {
  Journal.open("journal").books.awaited_by.map((client, _) => copy client.key).sorted().join(" ")
}

fn write_two_lines() {
  var journal = Journal.open("journal")
  journal.record([waits("a")])
  journal.record([waits("b"), waits("c")])
}

test "several writers at once lose nothing" {
  simulate(only: [], () => tasks.each_index(3, writer => {
    var journal = Journal.open("journal")
    for turn in 0..2 { journal.record([waits("{writer}{turn}")]) }
  }))

  expect saved_clients() == "00 01 10 11 20 21"
}

test "a torn last line is dropped whole, and writing goes on" {
  write_two_lines()
  kept = io.read("journal").size - each(1..70)
  Fs.files["journal"].truncate(kept)
  var journal = Journal.open("journal")
  journal.record([waits("d")])
  expect saved_clients() == "a d"
}

test "damage before the last line is refused, and the file is left alone" {
  write_two_lines()
  offset = each(0, 8, 20)
  Fs.files["journal"][offset] = '#'
  damaged = io.read("journal")
  expect saved_clients() fails Damage(:bad_line(0))
  expect io.read("journal") == damaged
}

test "a journal whose line endings were converted is refused, and not emptied" {
  write_two_lines()
  converted = io.read_text("journal").replace("\n", "\r\n")
  io.save("journal", converted)
  expect saved_clients() fails Damage(:bad_line(0))
  expect io.read_text("journal") == converted
}

test "however much is damaged, no line is cut off once the start of a later one is left" (
  seed: u32,
) {
  var rng = random.new(seed), journal = Journal.open("journal"), last_start = 0
  for turn in 0..rng.between(2, 5) {
    last_start = io.read("journal").size
    journal.record([waits("{turn}")])
  }

  var damaged = io.read("journal")
  from = rng.below(last_start)
  for at in from..=rng.between(from, last_start - 1) { damaged[at] = rng.bytes(1)[0] }
  damaged[from] = ~io.read("journal")[from]
  if rng.chance(0.7) { damaged[damaged.size - rng.between(1, 20)] = 0 }
  io.save("journal", damaged)

  expect saved_clients() fails Damage(:bad_line(_))
  expect io.read("journal") == damaged
}

test "whatever a power cut leaves of a line is dropped, and the lines before it are kept" (
  seed: u32,
) {
  var rng = random.new(seed), journal = Journal.open("journal")
  journal.record([waits("a")])
  start = io.read("journal").size
  journal.record([waits("b [\{"), waits("c")])

  var torn = io.read("journal")
  for _ in 0..rng.between(1, 10) {
    torn[rng.between(start, torn.size - 2)] = if rng.chance(0.5) { 0 } else { '\n' }
  }

  if rng.chance(0.5) { torn.truncate(rng.between(start, torn.size)) }
  io.save("journal", torn)

  expect saved_clients() == "a" and io.read("journal").size == start
}

// What a person or another program may do to a file.
type Rewrite =
  | utf16_le
  | utf16_be
  | utf16_with_mark
  | utf32_le
  | utf32_be
  | utf8_mark
  | crlf
  | cr
  | capitals
  | tabs
  | quoted
  | corrected_name
  | other_text
  | scrambled

fn Rewrite.of(self, text: Str) -> List<u8> {
  match self {
    :utf16_le => text.bytes.flat_map(byte => [byte, 0])
    :utf16_be => text.bytes.flat_map(byte => [0, byte])
    :utf16_with_mark => concat([[0xff, 0xfe], Rewrite.utf16_le.of(text)])
    :utf32_le => text.bytes.flat_map(byte => [byte, 0, 0, 0])
    :utf32_be => text.bytes.flat_map(byte => [0, 0, 0, byte])
    :utf8_mark => concat(["\u{feff}", text])
    :crlf => text.bytes.replace("\n", "\r\n")
    :cr => text.bytes.replace("\n", "\r")
    :capitals => text.bytes.upper_ascii()
    :tabs => text.bytes.replace(" ", "\t")
    :quoted => concat(["\"", text.replace("\"", "\"\""), "\""])
    :corrected_name => text.bytes.replace("Pat", "Patty")
    :other_text => concat([samples.forms_csv])
    :scrambled => text.bytes.map(byte => ~byte)
  }
}

// Writes some lines, and returns where the one with this index starts.
fn write_lines(count: Int, index: Int) -> Size {
  var journal = Journal.open("journal"), start = 0
  for turn in 0..count {
    if turn == index { start = io.read("journal").size }
    journal.record([waits("{turn}")])
  }

  start
}

fn expect_refusal(damaged: [u8], start: Size) {
  io.save("journal", damaged)
  expect saved_clients() fails Damage(:bad_line(offset)) and offset == start
  expect io.read("journal") == damaged
}

test "however its last lines or all of them are rewritten, a journal is refused and left alone" {
  (good, rewritten) = (each(0..3), each(1..3))
  start = write_lines(good + rewritten, good)
  text = io.read_text("journal")
  expect_refusal(concat([text[..start], each(Rewrite.all).of(text[start..])]), start)
}

test "a last line that's whole isn't taken for a torn one, wherever it's wrong" {
  good = each(0, 1)
  start = write_lines(good + 1, good)
  var damaged = io.read("journal")
  damaged[each(start..damaged.size - "}]\n".size)] = '#'
  expect_refusal(damaged, start)
}

test "wherever the very first write stops, the journal starts afresh" {
  var journal = Journal.open("journal")
  journal.record([waits("a"), waits("b")])
  size = io.read("journal").size
  kept = each(0..size)
  Fs.files["journal"].truncate(kept)
  if each(false, true) { Fs.files["journal"].grow_to(size, 0) }

  var reopened = Journal.open("journal")
  reopened.record([waits("c")])
  expect saved_clients() == "c"
}

test "whichever of its sectors a power cut loses, a long line is kept whole or dropped" {
  good = each(0, 1)
  _ = write_lines(good, 0)
  var journal = Journal.open("journal")
  Disk.power_loss_after = each(0..3)
  journal.record(List.filled_by(40, client => waits("client {client}"))) catch _ {}
  Disk.restart(each(0..60))

  expect Journal.open("journal").books.awaited_by.size - good is 0 | 40
}

test "a dropped or repeated line is refused" {
  write_two_lines()
  text = io.read_text("journal")
  io.save("journal", each(text + text, "{text.lines()[1]}\n"))
  expect saved_clients() fails Damage(:bad_line(_))
}

test "a journal that reads a page that was never scanned is refused" {
  body = each(
    `0 [{"rejected":[0,"blank"]}]`,
    `0 [{"labeled":[0,{"client":"Ann","issuer":"Oak","form":"K-1","page":1}]}]`,
    `0 [{"put_in_tray":0}]`,
    `0 [{"renamed":[0,"client",{"key":"ann"}]}]`,
    `0 [{"refiled":[0,{"client":"Ann","issuer":"Oak","form":"K-1","page":1}]}]`,
  )
  io.save("journal", "{checksum(body)} {body}\n")
  expect saved_clients() fails Damage(:bad_line(0))
}

test "a cover is taken to have listed a waiver only if the journal doesn't say what it listed" {
  (ann, need) = (Name("Ann"), Need { original: Name("W-2"), issuer: none })
  has_cover = each(false, true)
  var journal = Journal.open("journal")
  var line: List<Event> = [:released(ann, Handover { preparer: Name("Pat"), pages: [] })]
  if has_cover { line.push(:covered(ann, [])) }
  journal.record([:waived(ann, need)])
  journal.record(line + [:delivered("ready/pat/0001-ann")])
  expect Journal.open("journal").books.has_told(ann, :waived(need)) == not has_cover
}

test "a writer stops if the journal is removed" {
  write_two_lines()
  var journal = Journal.open("journal")
  io.remove("journal")
  expect journal.catch_up() fails Damage(:replaced)
}
