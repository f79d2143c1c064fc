// The pages that are waiting for a reader, and which of them goes next.
import ./ledger { PageId }
import ./urgency { Urgency }

// A page rests after a failed try, so that a moment's trouble doesn't use up all of its tries.
const rest = 20s

data Resting { until: MonotonicTime, stack: PageId, page: PageId }

// Each stack is read from its top, so the choice is among the first pages of `queued`.
pub type Backlog {
  queued: Map<PageId, Deque<PageId>> = Map(),
  resting: Deque<Resting> = Deque(),
  failures: Map<PageId, Int> = Map(),
}
  claim every _, pages in @queued { not pages.is_empty() }

pub fn Backlog.new() -> Backlog { Backlog {} }

pub fn Backlog.is_empty(self) -> Bool { @queued.is_empty() and @resting.is_empty() }

pub fn Backlog.add(edit self, stack: PageId, page: PageId) {
  @queued.get_or_insert(stack, Deque()).push_back(page)
}

// Notes a failed try, and returns whether the page gets another.
pub fn Backlog.retry(
  edit self,
  stack: PageId,
  page: PageId,
  max_tries: Int,
  now: MonotonicTime,
) -> Bool {
  @failures.increment(page)
  if @failures[page] >= max_tries { return false }
  @resting.push_back(Resting { until: now + rest, stack, page })
  true
}

// Takes the most urgent page, and the oldest of those that are equally urgent.
pub fn Backlog.next(edit self, now: MonotonicTime, urgency_of: fn(PageId) -> Urgency) -> PageId? {
  while @resting.first() is some(rested) and rested.until <= now {
    @queued.get_or_insert(rested.stack, Deque()).push_front(rested.page)
    _ = @resting.pop_front()
  }

  tops = @queued.map((stack, pages) => (urgency_of(pages[0]).rank(), pages[0], stack))
  (_, page, stack) = try tops.min()
  if @queued[stack].size == 1 {
    _ = @queued.swap_remove(stack)
  } else {
    _ = @queued[stack].pop_front()
  }

  page
}
