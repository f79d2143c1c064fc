// The pages that are waiting for a reader, and which of them goes next.
import ./ledger { PageId }

// A page rests after a failed try, so that a moment's trouble doesn't use up all of its tries.
const rest = 20s

pub type Backlog {
  queued: Deque<PageId> = Deque(),
  resting: Deque<(MonotonicTime, PageId)> = Deque(),
  failures: Map<PageId, Int> = Map(),
}

pub fn Backlog.new() -> Backlog { Backlog {} }

pub fn Backlog.is_empty(self) -> Bool { @queued.is_empty() and @resting.is_empty() }

pub fn Backlog.add(edit self, page: PageId) { @queued.push_back(page) }

// Notes a failed try, and returns whether the page gets another.
pub fn Backlog.retry(edit self, page: PageId, max_tries: Int, now: MonotonicTime) -> Bool {
  @failures.increment(page)
  if @failures[page] >= max_tries { return false }
  @resting.push_back((now + rest, page))
  true
}

pub fn Backlog.next(edit self, now: MonotonicTime) -> PageId? {
  while @resting.first() is some((due, page)) and due <= now {
    @queued.push_front(page)
    _ = @resting.pop_front()
  }

  @queued.pop_front()
}
