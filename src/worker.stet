// The worker. One task, the desk, owns the books and makes every decision. Each reader has a task
// of its own, and is given a page only when it's free, so that the choice is made as late as it can
// be.
import error
import io
import queue
import tasks
import ./backlog { Backlog }
import ./books { Event, Reading }
import ./catalog
import ./checklist { Checklist }
import ./delivery { Delivery }
import ./journal { Journal }
import ./ledger { PageId }
import ./live_lists { LiveLists }
import ./mending
import ./names { Name }
import ./notices { Notice }
import ./office { Office }
import ./outage
import ./practice { Practice }
import ./reader { Outcome, Reader }
import ./scanners { Scanners, Sheet }
import ./shelves
import ./stacks { Stacks }
import ./urgency { Awaited }

const round_interval = 1s

// No delivery begins this long after the last look at the scanners and the lists. So a long batch
// goes out over several rounds, and pages are taken in and read between them.
const look_lifetime = 500ms

// A large pile is taken in over several rounds, so that the readers aren't left idle meanwhile.
const pages_per_round = 200

pub data Options {
  reader: Reader,
  readers: Size,
  tries: Int,
  pause: Duration,
  ask_after: Duration,
  once: Bool,
}

data Job { page: PageId, file: Path }
data Answer { page: PageId, outcome: Outcome }

// Works until the task is canceled, or with `once` until there's nothing left to do. Fails if the
// reader seems to be down.
pub fn run(folder: Office, options: Options) {
  var (_, log) = folder.open()
  _lock = io.lock(folder.file("lock"), 0s) catch io.Error { reason: :busy, .. } {
    fail error.other("another worker is running in this office")
  }

  log.catch_up()  // The last worker may have stopped only just now.
  var desk = Desk {
    folder,
    options,
    live: LiveLists.load(folder, log.books),
    log,
    scanners: Scanners(folder.room(:scanners)),
    looked_at: Clock.monotonic(),
    stacks: Stacks(options.pause),
  }

  desk.recover()
  with Jobs = queue.Queue<Job>.new(options.readers),
      Answers = queue.Queue<Answer>.new(options.readers) {
    _ = tasks.all(
      () => desk.work(),
      () => tasks.each_index(options.readers, _ => read_pages(options.reader)),
    )
  }
}

// Each queue has room for every reader, so a put fails only when the worker is being stopped. The
// page then stays unread in the books, for the next run.
shared port Jobs = queue.Queue<Job> { handle }
shared port Answers = queue.Queue<Answer> { handle }

fn jobs(take request: queue.Request<Job>) -> queue.Response<Job> { Jobs.handle(request) }

fn answers(take request: queue.Request<Answer>) -> queue.Response<Answer> {
  Answers.handle(request)
}

fn read_pages(helper: Reader) {
  while queue.pop(jobs) is :ok(job) {
    if not queue.put(answers, Answer { page: job.page, outcome: helper.read_page(job.file) }) {
      return
    }
  }
}

// A complete file that's in no hurry waits for the pages that were there when it came due, since
// any of them may be the client's. It doesn't wait for later ones, which may never end.
type Hold = taking_in(due_at: MonotonicTime) | reading(first_pages: Size)

type Desk {
  folder: Office,
  options: Options,
  live: LiveLists,
  log: Journal,
  scanners: Scanners,
  looked_at: MonotonicTime,
  stacks: Stacks,
  backlog: Backlog = Backlog(),
  awaited: Awaited = Map(),
  holds: Map<Name, Hold> = Map(),
  unreviewed: Deque<Name> = Deque(),  // The rest of a batch.
  busy_readers: Size = 0,
  mends_followed: Size = 0,
  sent_back_followed: Size = 0,
  watch: outage.Watch = outage.Watch(),
  // Pages that forms.csv didn't have, or whose aliases were in doubt. They stay unread until it's
  // known that no edit of a list is pending.
  postponed: List<(PageId, Reading)> = [],
}

fn Desk.recover(edit self) {
  @folder.make_rooms()

  // The last worker may have stopped between a move and its sync. A power cut mustn't undo that
  // move after this one has built on it.
  io.sync_tree(@folder.top)
  shelves.recover(@folder, edit @log)
  delivery.recover(@folder, @log.books)
  @queue_pages_from(0)
}

fn Desk.work(edit self) {
  var next_round = Clock.monotonic()
  while not tasks.is_canceled() {
    if Clock.monotonic() >= next_round {
      has_more = @do_round()
      if @options.once and not has_more and @has_read_everything() and @live.is_current() { break }
      next_round = Clock.monotonic() + if has_more { 0s } else { round_interval }
    }

    @start_readers()
    _ = tasks.limit_waits(next_round - Clock.monotonic(), () => queue.wait_for_item(answers))
    for answer in queue.drain(answers) { @record(answer) }
  }

  queue.close(jobs)
}

// Returns whether the scanners may have more finished pages, pages have been moved meanwhile, or
// there are more clients to review.
fn Desk.do_round(edit self) -> Bool {
  first = @log.books.scans.size
  sheets = @look(pages_per_round)
  shelves.take_in(@folder, edit @log, sheets)  // This also hears of new waits and waivers.
  @queue_pages_from(first)
  @follow_mends()
  mends = @log.books.mends

  // A pile may have taken so long that nothing could go out.
  if not @has_just_looked() { _ = @look(0) }
  @live.refresh(@folder, @log.books) catch e {
    if @options.once { fail e }
    Log.line("nothing will go out until this is mended: {e}")
  }

  var has_more_clients = false
  if @live.is_current() {
    @judge_postponed()
    has_more_clients = @review_clients()
  }

  // Reading goes on even while nothing may go out.
  @awaited.clear()
  for client in @log.books.awaited_by.keys() { @recount(client) }

  sheets.size == pages_per_round or @log.books.mends != mends or has_more_clients
}

// Returns up to `limit` finished pages. The round has to refresh the lists afterward.
fn Desk.look(edit self, limit: Size) -> List<Sheet> {
  sheets = @scanners.poll(limit)
  @looked_at = Clock.monotonic()
  sheets
}

fn Desk.has_just_looked(self) -> Bool { Clock.monotonic() - @looked_at < look_lifetime }

// Goes on from where the last round stopped. Returns whether another round should follow at once.
fn Desk.review_clients(edit self) -> Bool {
  is_resumed = not @unreviewed.is_empty()
  if not is_resumed {
    strangers = @log.books.accounts.keys().filter(client => not @live.lists.clients.has(client))
    for client in @live.lists.clients.keys() + strangers { @unreviewed.push_back(client) }
  }

  while copy @unreviewed.first() is some(client) {
    @follow_mends()
    if @live.is_current() and @next_delivery(client) is some(next) {
      if not @has_just_looked() { return true }
      delivery.send(@folder, @live.lists, edit @log, next)
      if next is :file(_, _) { _ = @holds.swap_remove(client) }

      // A notice may be due after a letter, and the file follows a parting notice.
      if next is :letter(_) | :parting_notice(_) { continue }
    }

    _ = @unreviewed.pop_front()
  }

  // The batch's first clients may have had news since, which a run mustn't end without sending.
  is_resumed and @has_read_everything()
}

// Any turn at the journal may bring news of moved pages. Nothing may go out until their files have
// followed them, the lists have their slots, and those that were sent back are in the backlog.
fn Desk.follow_mends(edit self) {
  if @log.books.mends == @mends_followed { return }
  shelves.finish_moves(@folder, edit @log)
  @live.check_against(@log.books)
  for page in @log.books.sent_back[@sent_back_followed..] {
    // An earlier worker may have read it.
    if @log.books.ledger.is_unread(page) { @backlog.start_over(@stacks.stack_of(page), page) }
  }

  (@mends_followed, @sent_back_followed) = (@log.books.mends, @log.books.sent_back.size)
}

fn Desk.practice(self) -> Practice { Practice { lists: @live.lists, books: @log.books } }

// Returns none if nothing is due for the client, or it has to wait.
fn Desk.next_delivery(edit self, client: Name) -> Delivery? {
  claim if result is some(next) { next.is_due(@practice()) }

  // A client may have left last-year.csv since their file was handed over.
  if not @live.lists.clients.has(client) {
    return @unless_held(notices.withdrawals(@log.books, client))
  }

  standing = @practice().standing(client)
  if standing is not :due(_, _) { _ = @holds.swap_remove(client) }
  match take standing {
    :incomplete(checked) => {
      if @has_read_everything() and @has_gone_quiet(client) and @practice().has_new_gap(checked) {
        return :letter(checked)
      }

      @unless_held(notices.news(@practice(), checked))
    }
    :due(file, handover) => {
      if @holds_file(client) { return none }
      parting = notices.before_handover(@log.books, client, handover.preparer)
      if parting is some(notice) { :parting_notice(notice) } else { :file(file, handover) }
    }
    :handed_over(file, _) => @unless_held(notices.news(@practice(), file.checklist))
  }
}

fn Desk.unless_held(self, take news: Notice?) -> Delivery? {
  notice = try news

  // A page in the tray holds no file, but the rest of its stack may add to the news.
  account = @log.books.account(notice.client)
  if @may_have_more(account.pages + account.tray) { none } else { :notice(notice) }
}

fn Desk.holds_file(edit self, client: Name) -> Bool {
  hold = @advance(@holds.get(client) else :taking_in(Clock.monotonic()))
  @holds[client] = hold
  @may_have_more(@log.books.account(client).pages)
    or (not @log.books.awaited_by.has(client) and not @is_over(hold))
}

fn Desk.advance(self, hold: Hold) -> Hold {
  if hold is :taking_in(due_at) and not @scanners.still_have_page_from(due_at) {
    :reading(@log.books.scans.size)
  } else {
    hold
  }
}

fn Desk.is_over(self, hold: Hold) -> Bool {
  hold is :reading(first_pages) and not @log.books.ledger.places[..first_pages].has(:unread)
}

// Returns whether a client's run of pages may not have ended. The next could be a correction.
fn Desk.may_have_more(self, own: [PageId]) -> Bool {
  pages = @log.books.ledger
  own.any(page => {
    if @stacks.neighbor(pages, page, :before) is :unread(_) { return true }
    match @stacks.neighbor(pages, page, :after) {
      :client(_) => false
      :unread(_) => true
      :edge(last) => @may_be_feeding(last)
    }
  })
}

fn Desk.may_be_feeding(self, last: PageId) -> Bool {
  if @options.once and @scanners.are_empty() { return false }
  if @stacks.is_continued_by(last, @scanners.waiting) { return true }

  // The age is negative if the clock has been set back.
  0s <= Clock.now() - @log.books.scans[last].taken_at < @options.pause
}

fn Desk.has_gone_quiet(self, client: Name) -> Bool {
  if @options.ask_after == 0s { return true }
  last_page = @log.books.account(client).pages.max()
  listed_at = if @options.once { @live.changed_at() } else { @live.edited_at }
  since = last_page.map(page => @log.books.scans[page].taken_at) else listed_at
  Clock.now() - since >= @options.ask_after
}

fn Desk.queue_pages_from(edit self, first: PageId) {
  for page in first..@log.books.scans.size {
    @stacks.add(page, @log.books.scans[page])
    if @log.books.ledger.is_unread(page) { @backlog.add(@stacks.stack_of(page), page) }
  }
}

fn Desk.has_read_everything(self) -> Bool {
  @scanners.are_empty() and @backlog.is_empty() and @busy_readers == 0 and @postponed.is_empty()
}

fn Desk.start_readers(edit self) {
  while @busy_readers < @options.readers {
    page = @backlog.next(
      Clock.monotonic(),
      urgency.leads(@stacks, @log.books, @awaited),
      choice => urgency.of(choice, @stacks, @log.books.ledger, @awaited),
    ) else return
    if not queue.put(jobs, Job { page, file: shelves.page_path(@folder, @log.books, page) }) {
      return
    }

    @busy_readers += 1
    @watch.note_try(page)
  }
}

fn Desk.record(edit self, answer: Answer) {
  @busy_readers -= 1
  page = answer.page
  if answer.outcome is not :failed(_) { @watch.note_answer(page) }
  match answer.outcome {
    :answered(reading) => if @is_listed(reading) {
      @file(page, reading)
    } else {
      @postponed.push((page, reading))
    }
    :illegible(reason) => @reject(page, reason)
    :failed(reason) => {
      if @backlog.retry(@stacks.stack_of(page), page, @options.tries, Clock.monotonic()) {
        Log.line("page {page} will be tried again: {reason}")
      } else {
        @give_up(page, reason)
      }
    }
  }
}

// Failing here stops the readers too, and their pages stay unread.
fn Desk.give_up(edit self, page: PageId, reason: Str) {
  @reject(page, reason)
  @watch.note_last_failure(page)
  if @watch.is_down() {
    fail error.other(
      "the reader seems to be down: {outage.limit} pages have gone to the tray with no answer"
    )
  }
}

fn Desk.is_listed(self, reading: Reading) -> Bool {
  catalog.has_page(@live.lists.types, Name(reading.form), reading.page)
}

fn Desk.file(edit self, page: PageId, reading: Reading) {
  @save_verdict(page, reading, [:identified(page, reading)])

  // The reader that has come free gets its next page at once, which is before the next round.
  if @log.books.label(page) is some(label) { @recount(label.form.client) }
}

fn Desk.judge_postponed(edit self) {
  for (page, reading) in replace(edit @postponed, []) {
    if @is_listed(reading) {
      @file(page, reading)
    } else {
      reason = "forms.csv has no page {reading.page} of {names.tidy(reading.form)}"
      @save_verdict(page, reading, [:rejected(page, reason), :labeled(page, reading)])
      if @log.books.is_read(page) { shelves.send_to_tray(@folder, edit @log, page, reason) }
    }
  }
}

// The aliases are looked up during the journal's turn, so that one that's being given just now
// can't miss the page. They depend on last-year.csv, so the page is postponed while that's in
// doubt.
fn Desk.save_verdict(edit self, page: PageId, reading: Reading, verdict: [Event]) {
  @log.decide(records => {
    if records.has_alias_for(reading) and not @live.is_still_current(@folder) { return [] }
    verdict + mending.follow_aliases(Practice { lists: @live.lists, books: records }, page, reading)
  })

  if @log.books.ledger.is_unread(page) { @postponed.push((page, reading)) }
}

// Notes how many pages the client's file lacks, if a preparer is waiting for it.
fn Desk.recount(edit self, client: Name) {
  if not @log.books.awaited_by.has(client) or not @live.lists.clients.has(client) { return }

  // A page may have been refiled as a type that has only just been added to forms.csv.
  if @log.books.ledger.forms_of(client).any(id => not @live.lists.types.has(id.form_type)) {
    return
  }

  match @practice().standing(client) {
    :incomplete(checked) => @awaited[client] = @practice().pages_missing(checked)
    :due(_, _) => @awaited[client] = 0
    :handed_over(_, _) => {}
  }
}

fn Desk.reject(edit self, page: PageId, reason: Str) {
  shelves.reject(@folder, edit @log, page, reason)
}
