// Moves each page's file from its scanner to pages/, and from there to the tray if it's unreadable.
//
// A move is recorded in the journal before it's made, so that `recover` can finish it after a
// crash.
import error
import file_details
import io
import ./books { Books, Event, Reading, Scan }
import ./journal { Journal }
import ./ledger { PageId }
import ./office { Office, Room }
import ./scanners { Sheet }

// Scanners use names again, so a page is kept under its number.
pub fn file_name(records: Books, page: PageId) -> Text {
  "{page.zero_pad(6)}{extension(records.scans[page])}"
}

// Returns an ending such as ".png", which tells other programs a page's format, or "".
pub fn extension(scan: Scan) -> Text {
  (_, some(suffix)) = scan.source.cut_last('.') else return ""
  is_plain = 1 <= suffix.size <= 8 and suffix.bytes.all(byte => byte.is_letter() or byte.is_digit())
  if is_plain { ".{suffix}" } else { "" }
}

pub fn page_path(folder: Office, records: Books, page: PageId) -> Path {
  "{folder.room(:pages)}/{file_name(records, page)}"
}

pub fn take_in(folder: Office, edit log: Journal, sheets: [Sheet]) {
  taken_at = Clock.now()
  first = log.books.scans.size
  log.record(sheets.map(sheet => Event.scanned(Scan {
    source: sheet.source,
    scanned_at: sheet.scanned_at,
    taken_at,
  })))

  for page in first..log.books.scans.size { fetch(folder, edit log, page) }
}

pub fn reject(
  folder: Office,
  edit log: Journal,
  page: PageId,
  reason: Str,
  reading: Reading? = none,
) {
  var events: List<Event> = [:rejected(page, reason)]
  if reading is some(answer) { events.push(:labeled(page, answer)) }
  log.record(events)
  move_to_tray(folder, log.books, page)
  Log.line("page {page} is unreadable: {reason}")
}

pub fn recover(folder: Office, edit log: Journal) {
  stored = Set.of(io.list_names(folder.room(:pages)))
  for name in stored {
    if name.cut('.').0.to_int() is some(page) and page >= log.books.scans.size {
      fail unknown_page(name, :pages)
    }
  }

  for page in 0..log.books.scans.size {
    is_stored = stored.has(file_name(log.books, page))
    match log.books.ledger.places[page] {
      :unread => if is_stored {
        remove_leftover(folder, log.books, page)
      } else {
        fetch(folder, edit log, page)
      }
      :unreadable(_) => if is_stored { move_to_tray(folder, log.books, page) }
      :in_form(_) | :duplicate(_) => {}
    }
  }
}

// This happens if the journal is lost or restored from a backup. A new page would overwrite it.
fn unknown_page(name: Str, room: Room) -> error.Error {
  error.other("the journal doesn't know {name} in {room.name}/, so move it to a scanner's folder")
}

fn source_path(folder: Office, scan: Scan) -> Path {
  folder.room(:scanners).inside(scan.source) else panic("a source comes from a listing")
}

// An interrupted move can leave a file under both names, and it mustn't be counted as a new page.
fn remove_leftover(folder: Office, records: Books, page: PageId) {
  source = source_path(folder, records.scans[page])
  stored = page_path(folder, records, page)
  is_leftover = io.stat_no_follow(source) is some(stat)
    and stat.modified.moment() == records.scans[page].scanned_at
    and io.read(source) == io.read(stored)
  if is_leftover {
    io.sync_parent(stored)
    io.remove(source)
  }
}

fn fetch(folder: Office, edit log: Journal, page: PageId) {
  source = source_path(folder, log.books.scans[page])
  if io.exists(source) {
    file_details.move(source, page_path(folder, log.books, page))
  } else {
    reject(folder, edit log, page, "someone removed its file")
  }
}

fn move_to_tray(folder: Office, records: Books, page: PageId) {
  stored = page_path(folder, records, page)
  if not io.exists(stored) { return }  // That's why it's unreadable.
  name = file_name(records, page)
  in_tray: Path = "{folder.room(:unreadable)}/{name}"
  if io.exists(in_tray) and not io.is_same_file(stored, in_tray) {
    fail unknown_page(name, :unreadable)
  }

  io.make_folders(folder.room(:unreadable))
  io.rename(stored, in_tray)
  io.remove(stored)  // A rename does nothing if a crash has left the file under both names.
}
