// Puts the readers' answers in the books, unless an edit of a list may yet change what they mean.
import ./books { Event, Reading }
import ./catalog
import ./journal { Journal }
import ./ledger { PageId }
import ./live_lists { LiveLists }
import ./move_commands
import ./names { Name }
import ./office { Office }
import ./practice { Practice }
import ./shelves

pub type Filer {
  folder: Office,
  // Pages that forms.csv didn't have, or whose aliases were in doubt. They stay unread until it's
  // known that no edit of a list is pending.
  postponed: List<(PageId, Reading)> = [],
}

pub fn Filer.new(folder: Office) -> Filer { Filer { folder } }

pub fn Filer.is_idle(self) -> Bool { @postponed.is_empty() }

// Files the page, or else postpones it.
pub fn Filer.file(edit self, live: LiveLists, edit log: Journal, page: PageId, reading: Reading) {
  if is_listed(live, reading) {
    @save(live, edit log, page, reading, [:identified(page, reading)])
  } else {
    @postponed.push((page, reading))
  }
}

// Call this only when the lists are current, since a page that they lack then goes to the tray.
pub fn Filer.judge_postponed(edit self, live: LiveLists, edit log: Journal) {
  for (page, reading) in replace(edit @postponed, []) {
    if is_listed(live, reading) {
      @file(live, edit log, page, reading)
    } else {
      reason = "forms.csv has no page {reading.page} of {names.tidy(reading.form)}"
      @save(live, edit log, page, reading, [:rejected(page, reason), :labeled(page, reading)])
      if log.books.is_read(page) { shelves.send_to_tray(@folder, edit log, page, reason) }
    }
  }
}

fn is_listed(live: LiveLists, reading: Reading) -> Bool {
  catalog.has_page(live.lists.types, Name(reading.form), reading.page)
}

// The aliases are looked up during the journal's turn, so that one that's being given just now
// can't miss the page. They depend on last-year.csv, so the page is postponed while that's in
// doubt.
fn Filer.save(
  edit self,
  live: LiveLists,
  edit log: Journal,
  page: PageId,
  reading: Reading,
  verdict: [Event],
) {
  log.decide(records => {
    if records.has_alias_for(reading) and not live.is_still_current(@folder) { return [] }
    verdict
      + move_commands.follow_aliases(Practice { lists: live.lists, books: records }, page, reading)
  })

  if log.books.ledger.is_unread(page) { @postponed.push((page, reading)) }
}
