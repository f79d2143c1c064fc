// Keeps the books on disk, where the worker and the other commands take turns to add to them.
//
// Each line is a checksum, the line's own offset, and a JSON list of events, which are saved
// together or not at all. The offset shows whether a line before it has been dropped or repeated.
import crc
import io
import json
import ./books { Books, Event }
import ./replay

const hex_digits = ascii_set("0123456789abcdef")
const line_ends = ascii_set("\r\n")

// `end` is where the last whole line ends. Don't use a Journal again after one of its calls fails.
pub type Journal {
  path: Path,
  pub readonly books: Books,
  end: Size = 0,
  bookmark: io.Bookmark? = none,
}

pub type Damage = bad_line(offset: Size) | replaced

Damage is Shown {
  fn text(self) -> LogLine {
    match self {
      :bad_line(offset) => "the journal is damaged at byte {offset}"
      :replaced => "the journal was changed by another program"
    }
  }
}

pub fn Journal.open(path: Path) -> Journal {
  var journal = Journal { path, books: Books() }
  journal.catch_up()
  journal
}

// Reads what other commands have added.
pub fn Journal.catch_up(edit self) { @record([]) }

pub fn Journal.record(edit self, events: [Event]) { @decide(_ => copy events) }

// Saves nothing and returns false if someone has moved pages since the books were last read.
pub fn Journal.record_unless_moved(edit self, events: [Event]) -> Bool {
  known = @books.move_count
  @decide(records => if records.move_count == known { copy events } else { [] })
  @books.move_count == known
}

// Saves the events that `choose` returns. Nobody else can change the books in between.
pub fn Journal.decide<E>(edit self, choose: fn(Books) -> List<Event> fails E) {
  var log = io.open_appender(@path, @bookmark.take())
  if log.change is not :same {
    if log.change is :other and @end > 0 { fail Damage.replaced }
    @read_on(log.file)
    log.cut_to(@end)

    // A writer may have been killed before its sync, and we're about to act on what it wrote.
    log.sync()
  }

  events = choose(@books)
  if not events.is_empty() {
    for event in events {
      @books.apply(event) catch e { panic("page {e.page} is in the wrong place for this") }
    }

    body = "{@end} {json.encode(events)}"
    log.add("{checksum(body)} {body}\n")
    log.sync()
    @end = log.size
  }

  @bookmark = log.into_bookmark()
}

// Reads the good lines. Whatever follows them is damage, unless a crash could have left it.
fn Journal.read_on(edit self, file: io.File) {
  var lines = file.reader(at: @end)
  size = file.size()
  while lines.read_until('\n') is some(line) {
    body = checked_body(line) else break
    (offset, some(events)) = body.cut(' ') else fail Damage.bad_line(@end)
    if offset.to_int() != @end { fail Damage.bad_line(@end) }
    if line.size >= size - @end { break }  // Its newline wasn't written.
    replay.apply_line(edit @books, json.decode_saved<List<Event>>(events)) catch _ {
      fail Damage.bad_line(@end)
    }

    @end += line.size + 1
  }

  if not could_be_torn(file.reader(at: @end).read_all(), @end) { fail Damage.bad_line(@end) }
}

// A crash can spoil only the line that was being added at `offset`, by cutting it short or leaving
// holes in it. So what's left starts as that line did, isn't whole, and has no line after it.
fn could_be_torn(rest: [u8], offset: Size) -> Bool {
  start = "{checksum([])} {offset} [\{\""
  for at, byte in rest.first_items(start.size) {
    fits = if at < checksum([]).size { hex_digits.has(byte) } else { byte == start[at] }
    if not fits and not is_hole(byte) { return false }
  }

  if rest.size <= start.size { return true }
  not starts_with_whole_line(rest) and not has_start_of_events(rest[start.size..])
}

// What a power cut lost reads as zeros. A stray newline is let off too, since it holds nothing.
fn is_hole(byte: u8) -> Bool { byte is 0 | '\n' }

fn starts_with_whole_line(rest: [u8]) -> Bool {
  end = rest.find_in(line_ends) else return false
  rest[..end].ends_with("}]") and not rest[..end].any(is_hole)
}

// Looks for a space, `[{"` and a letter, which JSON can't have in a string. Newlines are no guide,
// since damage may remove one, and a power cut may leave some.
fn has_start_of_events(rest: [u8]) -> Bool {
  words = rest.split(' ').list()
  words[1..].any(word => word.starts_with(`[{"`) and word.size > 3 and word[3].is_letter())
}

fn checked_body(line: [u8]) -> [u8]? {
  (sum, some(body)) = line.cut(' ') else return none
  if sum == checksum(body).bytes { body } else { none }
}

fn checksum(body: [u8]) -> Text { crc.crc32(0, body).hex(8) }
