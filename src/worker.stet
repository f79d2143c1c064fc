// The worker. One task, the desk, owns the books and makes every decision. Each reader has a task
// of its own, and is given a page only when it's free, so that the choice is made as late as it can
// be.
import error
import io
import queue
import tasks
import ./delivery
import ./dispatcher { Dispatcher, Outlook }
import ./filer { Filer }
import ./inbox { Inbox }
import ./journal { Journal }
import ./ledger { PageId }
import ./live_lists { LiveLists }
import ./office { Office }
import ./outage
import ./practice { Practice }
import ./reader { Outcome, Reader }
import ./reader_pool { ReaderPool }
import ./shelves

const round_interval = 1s

// A large pile is taken in over several rounds, so that the readers aren't left idle meanwhile.
const pages_per_round = 200

pub data Options {
  reader: Reader,
  readers: Size,
  tries: Int,
  pause: Duration,
  ask_after: Duration,
  once: Bool,
}

data Job { page: PageId, file: Path }
data Answer { page: PageId, outcome: Outcome }

// Works until the task is canceled, or with `once` until there's nothing left to do. Fails if the
// reader seems to be down.
pub fn run(folder: Office, options: Options) {
  var (_, log) = folder.open()
  _lock = io.lock(folder.file("lock"), 0s) catch io.Error { reason: :busy, .. } {
    fail error.other("another worker is running in this office")
  }

  log.catch_up()  // The last worker may have stopped only just now.
  var desk = Desk {
    folder,
    options,
    live: LiveLists.load(folder, log.books),
    log,
    inbox: Inbox(folder.room(:scanners), options.pause, ends_when_empty: options.once),
    readers: ReaderPool(options.readers, options.tries),
    filer: Filer(folder),
    dispatcher: Dispatcher(options.ask_after),
  }

  desk.recover()
  with Jobs = queue.Queue<Job>.new(options.readers),
      Answers = queue.Queue<Answer>.new(options.readers) {
    _ = tasks.all(
      () => desk.work(),
      () => tasks.each_index(options.readers, _ => read_pages(options.reader)),
    )
  }
}

// Each queue has room for every reader, so a put fails only when the worker is being stopped. The
// page then stays unread in the books, for the next run.
shared port Jobs = queue.Queue<Job> { handle }
shared port Answers = queue.Queue<Answer> { handle }

fn jobs(take request: queue.Request<Job>) -> queue.Response<Job> { Jobs.handle(request) }

fn answers(take request: queue.Request<Answer>) -> queue.Response<Answer> {
  Answers.handle(request)
}

fn read_pages(helper: Reader) {
  while queue.pop(jobs) is :ok(job) {
    if not queue.put(answers, Answer { page: job.page, outcome: helper.read_page(job.file) }) {
      return
    }
  }
}

type Desk {
  folder: Office,
  options: Options,
  live: LiveLists,
  log: Journal,
  inbox: Inbox,
  readers: ReaderPool,
  filer: Filer,
  dispatcher: Dispatcher,
  moves_seen: Size = 0,  // The books' `move_count`, when the desk last caught up with it.
}

fn Desk.recover(edit self) {
  @folder.make_rooms()

  // The last worker may have stopped between a move and its sync. A power cut mustn't undo that
  // move after this one has built on it.
  io.sync_tree(@folder.top)
  shelves.recover(@folder, edit @log)
  delivery.recover(@folder, @log.books)
  @queue_pages_from(0)
}

fn Desk.work(edit self) {
  var next_round = Clock.monotonic()
  while not tasks.is_canceled() {
    if Clock.monotonic() >= next_round {
      has_more = @do_round()
      if @options.once and not has_more and @has_read_everything() and @live.is_current() { break }
      next_round = Clock.monotonic() + if has_more { 0s } else { round_interval }
    }

    @start_readers()
    _ = tasks.limit_waits(next_round - Clock.monotonic(), () => queue.wait_for_item(answers))
    for answer in queue.drain(answers) { @record(answer) }
  }

  queue.close(jobs)
}

// Returns whether the scanners may have more finished pages, pages have been moved meanwhile, or
// the batch has more clients.
fn Desk.do_round(edit self) -> Bool {
  first = @log.books.scans.size
  sheets = @inbox.look(pages_per_round)
  shelves.take_in(@folder, edit @log, sheets)  // This also hears of new waits and waivers.
  @queue_pages_from(first)
  @catch_up_with_moves()
  move_count = @log.books.move_count

  // A pile may have taken so long that nothing could go out.
  if not @inbox.has_just_looked() { _ = @inbox.look(0) }
  @live.refresh(@folder, @log.books) catch e {
    if @options.once { fail e }
    Log.line("nothing will go out until this is mended: {e}")
  }

  var has_more_clients = false
  if @live.is_current() {
    @filer.judge_postponed(@live, edit @log)
    has_more_clients = @send_batch()
  }

  // Reading goes on even while nothing may go out.
  @readers.recount_all(Practice { lists: @live.lists, books: @log.books })

  sheets.size == pages_per_round or @log.books.move_count != move_count or has_more_clients
}

// Goes on from where the last round stopped. Returns whether another round should follow at once.
fn Desk.send_batch(edit self) -> Bool {
  claim before delivery.send(_, _, _, _) { last Inbox.has_just_looked returned true }

  is_resumed = @dispatcher.is_in_batch()
  if not is_resumed {
    @dispatcher.begin_batch(Practice { lists: @live.lists, books: @log.books })
  }

  listed_at = @listed_at()
  while @dispatcher.is_in_batch() {
    @catch_up_with_moves()
    view = Practice { lists: @live.lists, books: @log.books }
    outlook = Outlook { incoming: @inbox, is_all_read: @has_read_everything(), listed_at }
    if @live.is_current() and @dispatcher.next_delivery(view, outlook) is some(next) {
      if not @inbox.has_just_looked() { return true }
      delivery.send(@folder, @live.lists, edit @log, next)
      @dispatcher.note_sent(next)
    } else {
      @dispatcher.finish_client()
    }
  }

  // The batch's first clients may have had news since, which a run mustn't end without sending.
  is_resumed and @has_read_everything()
}

// Any turn at the journal may bring news of moved pages. Nothing may go out until their files have
// followed them, the lists have their slots, and those that were sent back are in the backlog.
fn Desk.catch_up_with_moves(edit self) {
  if @log.books.move_count == @moves_seen { return }
  shelves.lock_and_place_moved_files(@folder, edit @log)
  @live.check_against(@log.books)
  @readers.add_sent_back(@inbox.stacks, @log.books)
  @moves_seen = @log.books.move_count
}

// Returns when the wait begins for a client who has no pages. A run with `once` may be shorter than
// that wait, so it goes by the lists' own dates.
fn Desk.listed_at(self) -> Moment {
  if @options.once { @live.saved_at() } else { @live.first_seen_at }
}

fn Desk.queue_pages_from(edit self, first: PageId) {
  for page in first..@log.books.scans.size {
    @inbox.add(@log.books, page)
    if @log.books.ledger.is_unread(page) { @readers.add(@inbox.stacks, page) }
  }
}

fn Desk.has_read_everything(self) -> Bool {
  @inbox.scanners.are_empty() and @readers.is_idle() and @filer.is_idle()
}

fn Desk.start_readers(edit self) {
  while @readers.start_next(@inbox.stacks, @log.books) is some(page) {
    if not queue.put(jobs, Job { page, file: shelves.page_path(@folder, @log.books, page) }) {
      return
    }
  }
}

fn Desk.record(edit self, answer: Answer) {
  page = answer.page
  match answer.outcome {
    :answered(reading) => {
      @readers.note_answer(page)
      @filer.file(@live, edit @log, page, reading)

      // The reader that has come free gets its next page at once, which is before the next round.
      if @log.books.label(page) is some(label) {
        @readers.recount(Practice { lists: @live.lists, books: @log.books }, label.form.client)
      }
    }
    :illegible(reason) => {
      @readers.note_answer(page)
      shelves.reject(@folder, edit @log, page, reason)
    }
    :failed(reason) => if @readers.note_failure(@inbox.stacks, page) {
      Log.line("page {page} will be tried again: {reason}")
    } else {
      @give_up(page, reason)
    }
  }
}

// Failing here stops the readers too, and their pages stay unread.
fn Desk.give_up(edit self, page: PageId, reason: Str) {
  shelves.reject(@folder, edit @log, page, reason)
  if @readers.is_down() {
    fail error.other(
      "the reader seems to be down: {outage.limit} pages have gone to the tray with no answer"
    )
  }
}
