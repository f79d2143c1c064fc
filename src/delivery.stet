// Puts files, letters and notices where people pick them up, exactly once, even if they're taken at
// once.
//
// A delivery is made whole in staging/, then recorded in the journal, and then renamed into place.
// So after a crash, one that's recorded and still staged has to be moved, and any other is dropped.
// One is also dropped if someone moves a page while it's being made, since it may then be wrong.
import io
import ./books { Books, Event, Handover }
import ./checklist { Checklist, CompleteFile }
import ./journal { Journal }
import ./letters
import ./lists { Lists }
import ./notices { Notice }
import ./office { Office }
import ./papers
import ./practice { Practice }
import ./remarks
import ./shelves

pub fn hand_over(
  folder: Office,
  lists: Lists,
  edit log: Journal,
  file: CompleteFile,
  handover: Handover,
) {
  proved require Practice { lists, books: log.books }.standing(file.checklist.client)
    == :due(file, handover)
  proved require notices.before_handover(log.books, file.checklist.client, handover.preparer)
    is none

  // No file goes to another preparer before the one who has it is told.
  proved require if log.books.account(file.checklist.client).last_handover is some(last) {
    last.preparer == handover.preparer
      or log.books.account(file.checklist.client).told.goes_to == handover.preparer
  }

  number = log.books.deliveries.size + 1
  staged = staged_path(folder, number)
  io.make_folders(staged)
  view = Practice { lists, books: log.books }
  listed = remarks.on_file(view, file.checklist)
  io.save("{staged}/cover.txt", papers.cover(view, file, listed))
  copy_pages(folder, log.books, file, staged) catch e {
    // A refile may have taken a page's file to the tray.
    known = log.books.mends
    log.catch_up()
    if log.books.mends == known { fail e }
    return drop_staged(folder, log.books)
  }

  client = file.checklist.client
  destination = "ready/{handover.preparer.slug()}/{number.zero_pad(4)}-{client.slug()}"
  commit(folder, edit log, [:released(client, handover), :covered(client, listed)], destination)
}

fn copy_pages(folder: Office, records: Books, file: CompleteFile, staged: Path) {
  for form_index, form in file.forms() {
    title = "{(form_index + 1).zero_pad(2)}-{form.id.form_type.slug()}-{form.id.issuer.slug()}"
    for page_index, slot in form.pages {
      page = slot else panic("a complete file has only whole forms")
      name = "{title}-p{(page_index + 1).zero_pad(2)}{shelves.extension(records.scans[page])}"
      io.copy_file(shelves.page_path(folder, records, page), "{staged}/{name}")
    }
  }
}

pub fn send_request(folder: Office, lists: Lists, edit log: Journal, checked: Checklist) {
  proved require Practice { lists, books: log.books }.standing(checked.client)
    == :incomplete(checked)
  proved require Practice { lists, books: log.books }.has_new_gap(checked)

  number = log.books.deliveries.size + 1
  view = Practice { lists, books: log.books }
  io.save(staged_path(folder, number), papers.request(view, checked))
  event =
    Event.requested(checked.client, letters.items(lists.types, checked).map(item => item.ask()))
  commit(folder, edit log, [event], "requests/{number.zero_pad(4)}-{checked.client.slug()}.txt")
}

pub fn send_notice(folder: Office, lists: Lists, edit log: Journal, notice: Notice) {
  proved require notices.is_due(Practice { lists, books: log.books }, notice)

  number = log.books.deliveries.size + 1
  io.save(staged_path(folder, number), papers.notice(Practice { lists, books: log.books }, notice))
  name = "{number.zero_pad(4)}-{notice.client.slug()}-notice.txt"
  commit(folder, edit log, [notice.event()], "ready/{notice.preparer.slug()}/{name}")
}

pub fn recover(folder: Office, records: Books) {
  if io.exists(staged_path(folder, records.deliveries.size)) { publish_last(folder, records) }
  drop_staged(folder, records)
}

fn drop_staged(folder: Office, records: Books) {
  io.remove_tree(staged_path(folder, records.deliveries.size + 1))
}

fn staged_path(folder: Office, number: Int) -> Path { "{folder.room(:staging)}/{number}" }

fn commit(folder: Office, edit log: Journal, events: [Event], destination: Str) {
  claim before publish_last(_, _) { Journal.record_unless_mended returned true }

  if log.record_unless_mended(events + [:delivered(destination)]) {
    publish_last(folder, log.books)
  } else {
    drop_staged(folder, log.books)
  }
}

fn publish_last(folder: Office, records: Books) {
  destination = records.deliveries.last() else return
  io.make_folders(folder.below(destination.cut_last('/').0))
  io.rename(staged_path(folder, records.deliveries.size), folder.below(destination))
  Log.line("delivered {destination}")
}
