// Goes through the clients in batches, and picks what goes out next for each.
import ./delivery { Delivery }
import ./holds { Holds }
import ./inbox { Inbox }
import ./letters
import ./names { Name }
import ./notices { Notice }
import ./practice { Practice }

// What the books and the lists can't tell. `listed_at` is when the wait for a letter begins, for a
// client who has no pages.
pub data Outlook { incoming: read Inbox, is_all_read: Bool, listed_at: Moment }

pub type Dispatcher {
  holds: Holds,
  batch: Deque<Name> = Deque(),  // The clients who have yet to be dealt with.
}

pub fn Dispatcher.new(ask_after: Duration) -> Dispatcher { Dispatcher { holds: Holds(ask_after) } }

pub fn Dispatcher.is_in_batch(self) -> Bool { not @batch.is_empty() }

pub fn Dispatcher.begin_batch(edit self, view: Practice) {
  strangers = view.books.accounts.keys().filter(client => not view.lists.clients.has(client))
  for client in view.lists.clients.keys() + strangers { @batch.push_back(client) }
}

// Returns what goes out next for the batch's first client, or none if nothing is due or it has to
// wait.
pub fn Dispatcher.next_delivery(edit self, view: Practice, outlook: Outlook) -> Delivery? {
  claim if result is some(next) { next.is_due(view) }

  client = try @batch.first()

  // A client may have left last-year.csv since their file was handed over.
  if not view.lists.clients.has(client) {
    return unless_held(notices.withdrawals(view.books, client), view, outlook)
  }

  standing = view.standing(client)
  if standing is not :due(_, _) { @holds.forget_file(client) }
  match take standing {
    :incomplete(checked) => {
      may_ask =
        outlook.is_all_read and not @holds.letter_must_wait(view.books, client, outlook.listed_at)
      if may_ask and letters.has_unasked_page(view, checked) { return :letter(checked) }
      unless_held(notices.news(view, checked), view, outlook)
    }
    :due(file, handover) => {
      if @holds.file_must_wait(outlook.incoming, view.books, client) { return none }
      parting = notices.before_handover(view.books, client, handover.preparer)
      if parting is some(notice) { :parting_notice(notice) } else { :file(file, handover) }
    }
    :handed_over(file, _) => unless_held(notices.news(view, file.checklist), view, outlook)
  }
}

fn unless_held(take news: Notice?, view: Practice, outlook: Outlook) -> Delivery? {
  notice = try news
  if holds.notice_must_wait(outlook.incoming, view.books, notice.client) { return none }
  :notice(notice)
}

// Moves on to the next client, unless something else may be due for this one.
pub fn Dispatcher.note_sent(edit self, sent: Delivery) {
  match sent {
    :letter(_) | :parting_notice(_) => {}  // A notice may follow the one, and the file the other.
    :notice(_) => @finish_client()
    :file(file, _) => {
      @holds.forget_file(file.checklist.client)
      @finish_client()
    }
  }
}

pub fn Dispatcher.finish_client(edit self) { _ = @batch.pop_front() }
