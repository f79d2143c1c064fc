// Keeps track of the readers: how many are busy, which page the next free one gets, and whether
// they seem to be down.
import ./backlog { Backlog }
import ./books { Books }
import ./ledger { PageId }
import ./names { Name }
import ./outage
import ./practice { Practice }
import ./stacks { Stacks }
import ./urgency { Awaited }

pub type ReaderPool {
  size: Size,
  max_tries: Int,
  busy: Size = 0,
  backlog: Backlog = Backlog(),
  awaited: Awaited = Map(),
  watch: outage.Watch = outage.Watch(),
  sent_back_seen: Size = 0,  // How many of the books' `sent_back` have been dealt with.
}

pub fn ReaderPool.new(size: Size, max_tries: Int) -> ReaderPool { ReaderPool { size, max_tries } }

pub fn ReaderPool.is_idle(self) -> Bool { @backlog.is_empty() and @busy == 0 }

pub fn ReaderPool.is_down(self) -> Bool { @watch.is_down() }

pub fn ReaderPool.add(edit self, piles: Stacks, page: PageId) {
  @backlog.add(piles.stack_of(page), page)
}

// Queues the pages that `retry` has sent back since the last call.
pub fn ReaderPool.add_sent_back(edit self, piles: Stacks, records: Books) {
  for page in records.sent_back[@sent_back_seen..] {
    // An earlier worker may have read it.
    if records.ledger.is_unread(page) { @backlog.start_over(piles.stack_of(page), page) }
  }

  @sent_back_seen = records.sent_back.size
}

// Returns the page that a free reader has to be given, or none if there's no such reader or page.
pub fn ReaderPool.start_next(edit self, piles: Stacks, records: Books) -> PageId? {
  if @busy >= @size { return none }
  page = try @backlog.next(
    Clock.monotonic(),
    urgency.leads(piles, records, @awaited),
    choice => urgency.of(choice, piles, records.ledger, @awaited),
  )
  @busy += 1
  @watch.note_try(page)
  page
}

// Any answer will do, even one that's no use.
pub fn ReaderPool.note_answer(edit self, page: PageId) {
  @busy -= 1
  @watch.note_answer(page)
}

// Returns whether the page gets another try.
pub fn ReaderPool.note_failure(edit self, piles: Stacks, page: PageId) -> Bool {
  @busy -= 1
  has_tries_left = @backlog.note_failure(piles.stack_of(page), page, @max_tries, Clock.monotonic())
  if not has_tries_left { @watch.note_last_failure(page) }
  has_tries_left
}

pub fn ReaderPool.recount_all(edit self, view: Practice) {
  @awaited.clear()
  for client, _ in view.books.awaited_by { @recount(view, client) }
}

// Notes how many pages the client's file lacks, if a preparer is waiting for it.
pub fn ReaderPool.recount(edit self, view: Practice, client: Name) {
  if not view.books.awaited_by.has(client) or not view.lists.clients.has(client) { return }

  // A page may have been refiled as a type that has only just been added to forms.csv.
  if view.books.ledger.forms_of(client).any(id => not view.lists.types.has(id.form_type)) { return }

  match view.standing(client) {
    :incomplete(checked) => @awaited[client] = view.pages_missing(checked)
    :due(_, _) => @awaited[client] = 0
    :handed_over(_, _) => {}
  }
}
