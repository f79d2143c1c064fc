import random
import ./backlog { Backlog }
import ./books { Books, Reading, Scan }

test "the file that's nearest to complete goes first, and a pause begins a new stack" {
  var records = Books(), piles = Stacks(15s), waiting = Backlog()
  for page, second in [0, 1, 20, 21, 40, 41, 60, 74] {
    time = Moment.from_seconds(second)
    scan = Scan { source: "front/{page}", scanned_at: time, taken_at: time }
    records.apply(:scanned(scan))
    piles.add(page, scan)
  }

  for (page, client) in [(0, "Cy"), (4, "Ann"), (7, "Bo")] {
    records.apply(:identified(page, Reading { client, issuer: "Oak", form: "K-1", page: 1 }))
  }

  for page in [1, 2, 3, 5, 6] { waiting.add(piles.stack_of(page), page) }
  awaited = Map.of_pairs([(Name("Ann"), 3), (Name("Bo"), 1)])
  var order = List<PageId>()
  while waiting.next(Clock.monotonic(), [], top => of(top, piles, records.ledger, awaited))
      is some(page) {
    order.push(page)
  }

  expect order == [6, 5, 2, 3, 1]
}

table Owner | spelling: Str | lacks: Int? {  // The last column is none if nobody is waiting.
  ann       | "Ann"         | 3
  bo        | "Bo"          | 1
  cy        | "Cy"          | none
}

type State = queued | being_read | resting | read_as(Owner) | unreadable
data Sheet { stack: Int, state: State = :queued }

// Ranks one page as README.md says, by looking at its whole stack.
fn plain_rank(sheets: [Sheet], page: Int, is_anyone_waiting: Bool) -> (Int, Int) {
  if not is_anyone_waiting { return (0, 0) }
  stack = sheets[page].stack
  above = sheets[..page].filter(sheet => sheet.stack == stack and sheet.state != :unreadable)
  below = sheets[page + 1..].filter(sheet => sheet.stack == stack and sheet.state != :unreadable)
  owners = owners_of(above).last_items(1) + owners_of(below.first_items(1))
  if owners.filter_map(owner => owner.lacks).min() is some(fewest) { return (0, fewest) }
  (if not owners.is_empty() { 3 } else if above.is_empty() { 1 } else { 2 }, 0)
}

fn owners_of(sheets: [Sheet]) -> List<Owner> {
  sheets.filter_map(sheet => if sheet.state is :read_as(owner) { owner } else { none })
}

// The pages, as the worker and as the model see them.
data Bench {
  records: Books = Books(),
  piles: Stacks = Stacks(15s),
  waiting: Backlog = Backlog(),
  now: MonotonicTime,
  sheets: List<Sheet> = [],
}

// Each stack has a scanner of its own.
fn Bench.feed(edit self, stack: Int) {
  page = @sheets.size
  scan = Scan { source: "{stack}/{page}", scanned_at: Moment.epoch(), taken_at: Moment.epoch() }
  @records.apply(:scanned(scan))
  @piles.add(page, scan)
  @waiting.add(@piles.stack_of(page), page)
  @sheets.push(Sheet { stack })
}

fn Bench.start_reader(edit self, is_anyone_waiting: Bool) {
  var awaited = Awaited()
  for owner in Owner.all {
    if is_anyone_waiting and owner.lacks is some(count) { awaited[Name(owner.spelling)] = count }
  }

  chosen = @waiting.next(
    @now,
    leads(@piles, @records, awaited),
    page => of(page, @piles, @records.ledger, awaited),
  )
  expect chosen == @pages_in(:queued).min_by(page => plain_rank(@sheets, page, is_anyone_waiting))
  if chosen is some(page) { @sheets[page].state = :being_read }
}

fn Bench.finish(edit self, page: PageId, state: State) {
  @sheets[page].state = state
  match state {
    :read_as(owner) => @records.apply(:identified(page, Reading {
      client: owner.spelling,
      issuer: "Oak",
      form: "K-1",
      page: 1,
    }))
    :unreadable => @records.apply(:rejected(page, "blank"))
    else => expect @waiting.note_failure(@piles.stack_of(page), page, 1000, @now)
  }
}

fn Bench.rest(edit self) {
  @now += 20s
  for page in @pages_in(:resting) { @sheets[page].state = :queued }
}

fn Bench.restart(edit self) {
  for page in @pages_in(:resting) + @pages_in(:being_read) { @sheets[page].state = :queued }
  @waiting = Backlog()
  for page in @pages_in(:queued) { @waiting.add(@piles.stack_of(page), page) }
}

fn Bench.pages_in(self, state: State) -> List<PageId> {
  List.filled_by(@sheets.size, page => Size(page)).filter(page => @sheets[page].state == state)
}

test "pages that are tried again go oldest first, and don't hide an awaited one below them" {
  var bench = Bench { now: Clock.monotonic() }
  for _ in 0..5 { bench.feed(0) }
  for page, state in [State.resting, :resting, :read_as(:cy), :read_as(:ann)] {
    bench.start_reader(is_anyone_waiting: false)
    bench.finish(page, state)
  }

  bench.rest()
  for _ in 0..2 { bench.start_reader(is_anyone_waiting: true) }
  expect bench.pages_in(:being_read) == [0, 4]
}

test "with several readers, retries and restarts, the most urgent of all pages goes next" (
  seed: u32,
) {
  var rng = random.new(seed), bench = Bench { now: Clock.monotonic() }
  for step in 0..150 {
    match rng.below(20) {
      0..=5 => bench.feed(step / 50 + rng.below(3))
      6..=11 => bench.start_reader(is_anyone_waiting: rng.chance(0.8))
      12 => bench.rest()
      13 => if rng.chance(0.3) { bench.restart() }
      else => if rng.choice(bench.pages_in(:being_read)) is some(page) {
        ends: List<State> = Owner.all.map(owner => State.read_as(owner)) + [:unreadable, :resting]
        bench.finish(page, ends[rng.below(ends.size)])
      }
    }
  }
}
