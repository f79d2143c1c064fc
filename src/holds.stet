// How long a delivery that's due has to wait, in case more of the client's paper is coming.
import ./books { Books }
import ./inbox { Inbox }
import ./names { Name }

// A complete file that's in no hurry waits for the pages that were there when it came due, since
// any of them may be the client's. It doesn't wait for later ones, which may never end.
type Hold = taking_in(due_at: MonotonicTime) | reading(first_pages: Size)

pub type Holds { ask_after: Duration, files: Map<Name, Hold> = Map() }

pub fn Holds.new(ask_after: Duration) -> Holds { Holds { ask_after } }

// The first call for a file begins its hold.
pub fn Holds.file_must_wait(edit self, incoming: Inbox, records: Books, client: Name) -> Bool {
  edit hold = @files.get_or_insert(client, :taking_in(Clock.monotonic()))
  if hold is :taking_in(due_at) and not incoming.scanners.still_have_page_from(due_at) {
    hold = :reading(records.scans.size)
  }

  incoming.may_have_more(records, records.account(client).pages)
    or (not records.awaited_by.has(client) and not hold.is_over(records))
}

// Call this when a file has gone out or is no longer due, so that its next hold starts afresh.
pub fn Holds.forget_file(edit self, client: Name) { _ = @files.swap_remove(client) }

fn Hold.is_over(self, records: Books) -> Bool {
  self is :reading(first_pages) and not records.ledger.places[..first_pages].has(:unread)
}

// A page in the tray holds no file, but the rest of its stack may add to the news.
pub fn notice_must_wait(incoming: Inbox, records: Books, client: Name) -> Bool {
  account = records.account(client)
  incoming.may_have_more(records, account.pages + account.tray)
}

// The wait counts from the client's last page, or from `listed_at` if they have none.
pub fn Holds.letter_must_wait(self, records: Books, client: Name, listed_at: Moment) -> Bool {
  if @ask_after == 0s { return false }
  last_page = records.account(client).pages.max()
  since = last_page.map(page => records.scans[page].taken_at) else listed_at
  Clock.now() - since < @ask_after
}
