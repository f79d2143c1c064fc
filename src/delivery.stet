// Puts files, letters and notices where people pick them up, exactly once, even if they're taken at
// once.
//
// A delivery is made whole in staging/, then recorded in the journal, and then renamed into place.
// So after a crash, one that's recorded and still staged has to be moved, and any other is dropped.
// One is also dropped if someone moves a page while it's being made, since it may then be wrong.
import io
import ./books { Account, Books, Event, Handover }
import ./checklist { Checklist, CompleteFile }
import ./journal { Journal }
import ./letters
import ./lists { Lists }
import ./names { Name }
import ./notices { Notice }
import ./office { Office }
import ./papers
import ./practice { Practice }
import ./remarks
import ./shelves

pub type Delivery =
  | letter(Checklist)
  | notice(Notice)
  | parting_notice(Notice)  // For the preparer who has a file, just before it goes to another.
  | file(CompleteFile, Handover)

// `text` is the letter, the notice or the cover, and `events` are what the books keep of it.
data Draft { text: Text, events: List<Event>, destination: Text }

pub fn send(folder: Office, lists: Lists, edit log: Journal, delivery: Delivery) {
  proved require delivery.is_due(Practice { lists, books: log.books })

  number = next_number(log.books)
  staged = staged_path(folder, number)
  draft = delivery.draft(Practice { lists, books: log.books }, number)
  if delivery is :file(file, _) {
    io.make_folders(staged)
    io.save("{staged}/cover.txt", draft.text)
    copy_pages(folder, log.books, file, staged) catch e {
      // A refile may have taken a page's file to the tray.
      known = log.books.move_count
      log.catch_up()
      if log.books.move_count == known { fail e }
      return drop_staged(folder, log.books)
    }
  } else {
    io.save(staged, draft.text)
  }

  commit(folder, edit log, draft.events, draft.destination)
}

fn Delivery.draft(self, view: Practice, number: Int) -> Draft {
  match self {
    :letter(checked) => Draft {
      text: papers.letter(view, checked),
      events: [letters.event(view.lists.types, checked)],
      destination: "requests/{title(number, checked.client)}.txt",
    }
    :notice(notice) | :parting_notice(notice) => Draft {
      text: papers.notice(view, notice),
      events: [notice.event()],
      destination: "ready/{notice.preparer.slug()}/{title(number, notice.client)}-notice.txt",
    }
    :file(file, handover) => {
      (client, listed) = (file.checklist.client, remarks.on_file(view, file.checklist))
      Draft {
        text: papers.cover(view, file, listed),
        events: [:released(client, handover), :covered(client, listed)],
        destination: "ready/{handover.preparer.slug()}/{title(number, client)}",
      }
    }
  }
}

fn title(number: Int, client: Name) -> Text { "{number.zero_pad(4)}-{client.slug()}" }

fn copy_pages(folder: Office, records: Books, file: CompleteFile, staged: Path) {
  for form_index, form in file.forms() {
    prefix = "{(form_index + 1).zero_pad(2)}-{form.id.form_type.slug()}-{form.id.issuer.slug()}"
    for page_index, slot in form.pages {
      page = slot else panic("a complete file has only whole forms")
      name = "{prefix}-p{(page_index + 1).zero_pad(2)}{shelves.extension(records.scans[page])}"
      io.copy_file(shelves.page_path(folder, records, page), "{staged}/{name}")
    }
  }
}

pub fn recover(folder: Office, records: Books) {
  if io.exists(staged_path(folder, records.deliveries.size)) { publish_last(folder, records) }
  drop_staged(folder, records)
}

fn drop_staged(folder: Office, records: Books) {
  io.remove_tree(staged_path(folder, next_number(records)))
}

fn next_number(records: Books) -> Int { records.deliveries.size + 1 }

fn staged_path(folder: Office, number: Int) -> Path { "{folder.room(:staging)}/{number}" }

fn commit(folder: Office, edit log: Journal, events: [Event], destination: Str) {
  claim before publish_last(_, _) { Journal.record_unless_moved returned true }

  if log.record_unless_moved(events + [:delivered(destination)]) {
    publish_last(folder, log.books)
  } else {
    drop_staged(folder, log.books)
  }
}

fn publish_last(folder: Office, records: Books) {
  destination = records.deliveries.last() else return
  io.make_folders(folder.below(destination.cut_last('/').0))
  io.rename(staged_path(folder, records.deliveries.size), folder.below(destination))
  Log.line("delivered {destination}")
}

// The terms of the claims.

pub spec fn Delivery.is_due(self, now: Practice) -> Bool {
  match self {
    :letter(checked) => now.standing(checked.client) == :incomplete(checked)
      and letters.has_unasked_page(now, checked)
    :notice(notice) | :parting_notice(notice) => notices.is_due(now, notice)
    :file(file, handover) => now.standing(file.checklist.client) == :due(file, handover)
      and notices.before_handover(now.books, file.checklist.client, handover.preparer) is none
      and may_go_to(now.books.account(file.checklist.client), handover.preparer)
  }
}

// No file goes to another preparer before the one who has it is told.
spec fn may_go_to(account: Account, preparer: Name) -> Bool {
  last = account.last_handover else return true
  last.preparer == preparer or account.told.goes_to == preparer
}
