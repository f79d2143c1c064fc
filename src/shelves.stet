// Moves each page's file from its scanner to pages/, and from there to the tray if it's unreadable.
// A refile may move it either way between those two, and a retry moves it back.
//
// A move is recorded in the journal before it's made, so that `recover` can finish it after a
// crash. A file is placed during a turn at the journal, whose lock keeps others from moving its
// page. The `lock_and_place` functions take a turn, and the `place` ones need the caller's.
import error
import file_details
import io
import ./books { Books, Event, Reading, Scan }
import ./journal { Journal }
import ./ledger { PageId }
import ./office { Office, Room }
import ./scanners { Sheet }

const file_is_gone = "someone removed its file"

// Scanners use names again, so a page is kept under its number.
pub fn file_name(records: Books, page: PageId) -> Text {
  "{page.zero_pad(6)}{extension(records.scans[page])}"
}

// Returns an ending such as ".png", which tells other programs a page's format, or "".
pub fn extension(scan: Scan) -> Text {
  (_, some(suffix)) = scan.source.cut_last('.') else return ""
  is_plain = 1 <= suffix.size <= 8 and suffix.bytes.all(byte => byte.is_letter() or byte.is_digit())
  if is_plain { ".{suffix}" } else { "" }
}

pub fn page_path(folder: Office, records: Books, page: PageId) -> Path {
  "{folder.room(:pages)}/{file_name(records, page)}"
}

fn tray_path(folder: Office, records: Books, page: PageId) -> Path {
  "{folder.room(:unreadable)}/{file_name(records, page)}"
}

pub fn take_in(folder: Office, edit log: Journal, sheets: [Sheet]) {
  taken_at = Clock.now()
  first = log.books.scans.size
  log.record(sheets.map(sheet => Event.scanned(Scan {
    source: sheet.source,
    scanned_at: sheet.scanned_at,
    taken_at,
  })))

  for page in first..log.books.scans.size { fetch(folder, edit log, page) }
}

pub fn reject(folder: Office, edit log: Journal, page: PageId, reason: Str) {
  log.record([:rejected(page, reason)])
  send_to_tray(folder, edit log, page, reason)
}

// Takes a page whose rejection has been recorded.
pub fn send_to_tray(folder: Office, edit log: Journal, page: PageId, reason: Str) {
  lock_and_place_file(folder, edit log, page)
  Log.line("page {page} is unreadable: {reason}")
}

// Fails unless the name is that of a page that has been read, and whose file is still here.
pub fn find_read_page(folder: Office, records: Books, name: Str) -> PageId {
  page = page_named(records, name) else fail error.other("there's no page {name}")
  if not records.is_read(page) { fail error.other("page {name} hasn't been read yet") }
  if not has_file(folder, records, page) { fail error.other("the file of page {name} is gone") }
  page
}

pub fn has_file(folder: Office, records: Books, page: PageId) -> Bool {
  io.exists(page_path(folder, records, page)) or io.exists(tray_path(folder, records, page))
}

fn page_named(records: Books, name: Str) -> PageId? {
  page = try PageId.of(try name.cut('.').0.to_int())
  if page < records.scans.size and file_name(records, page) == name { page } else { none }
}

// Fails if another file has the page's name in the tray.
pub fn make_room_in_tray(folder: Office, records: Books, page: PageId) {
  io.make_folders(folder.room(:unreadable))
  if has_two_files(folder, records, page) {
    fail unknown_page(file_name(records, page), :unreadable)
  }
}

// Has files follow their pages after a refile or a retry, in case that command was stopped first.
pub fn lock_and_place_moved_files(folder: Office, edit log: Journal) {
  if log.books.lately_moved().is_empty() { return }
  log.decide(records => {
    place_moved_files(folder, records)
    []
  })
}

// Each move begins with this, so no earlier one can be unfinished.
pub fn place_moved_files(folder: Office, records: Books) {
  for page in records.lately_moved() { place_file(folder, records, page) }
}

pub fn recover(folder: Office, edit log: Journal) {
  in_tray = Set.of(io.list_names(folder.room(:unreadable)))
  stored = Set.of(io.list_names(folder.room(:pages)))
  for name in stored {
    if name.cut('.').0.to_int() is some(page) and page >= log.books.scans.size {
      fail unknown_page(name, :pages)
    }
  }

  for page in 0..log.books.scans.size {
    name = file_name(log.books, page)
    is_stored = stored.has(name)
    match log.books.ledger.places[page] {
      :unread => if is_stored {
        remove_leftover(folder, log.books, page)
      } else if log.books.sent_back.has(page) {
        fetch_from_tray(folder, edit log, page)
      } else {
        fetch(folder, edit log, page)
      }
      :unreadable(_) => if is_stored { lock_and_place_file(folder, edit log, page) }
      :in_form(_) | :duplicate(_) => if in_tray.has(name) {
        lock_and_place_file(folder, edit log, page)
      }
    }
  }
}

// This happens if the journal is lost or restored from a backup. A new page would overwrite it.
fn unknown_page(name: Str, room: Room) -> error.Error {
  error.other("the journal doesn't know {name} in {room.name}/, so move it to a scanner's folder")
}

fn source_path(folder: Office, scan: Scan) -> Path {
  folder.room(:scanners).inside(scan.source) else panic("a source comes from a listing")
}

// An interrupted move can leave a file under both names, and it mustn't be counted as a new page.
fn remove_leftover(folder: Office, records: Books, page: PageId) {
  source = source_path(folder, records.scans[page])
  stored = page_path(folder, records, page)
  is_leftover = io.stat_no_follow(source) is some(stat)
    and stat.modified.moment() == records.scans[page].scanned_at
    and io.read(source) == io.read(stored)
  if is_leftover {
    io.sync_parent(stored)
    io.remove(source)
  }
}

fn fetch(folder: Office, edit log: Journal, page: PageId) {
  source = source_path(folder, log.books.scans[page])
  if io.exists(source) {
    file_details.move(source, page_path(folder, log.books, page))
  } else {
    reject(folder, edit log, page, file_is_gone)
  }
}

// Whatever now has the page's old name in a scanner's folder is another page.
fn fetch_from_tray(folder: Office, edit log: Journal, page: PageId) {
  lock_and_place_file(folder, edit log, page)
  if not has_file(folder, log.books, page) { reject(folder, edit log, page, file_is_gone) }
}

fn lock_and_place_file(folder: Office, edit log: Journal, page: PageId) {
  log.decide(records => {
    place_file(folder, records, page)
    []
  })
}

// Puts a page's file where the books say, unless it's there already or is gone.
fn place_file(folder: Office, records: Books, page: PageId) {
  (stored, in_tray) = (page_path(folder, records, page), tray_path(folder, records, page))
  if records.ledger.places[page] is :unreadable(_) {
    if not io.exists(stored) { return }
    make_room_in_tray(folder, records, page)
    move_file(stored, in_tray)
  } else if io.exists(in_tray) and not has_two_files(folder, records, page) {
    io.make_folders(folder.room(:pages))
    move_file(in_tray, stored)
  }
}

// Then the one in pages/ is the page's, and the one in the tray is from before a journal's restore.
fn has_two_files(folder: Office, records: Books, page: PageId) -> Bool {
  (stored, in_tray) = (page_path(folder, records, page), tray_path(folder, records, page))
  io.exists(stored) and io.exists(in_tray) and not io.is_same_file(stored, in_tray)
}

fn move_file(from: Path, to: Path) {
  io.rename(from, to)
  io.remove(from)  // A rename does nothing if a crash has left the file under both names.
}
