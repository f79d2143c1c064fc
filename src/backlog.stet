// The pages that are waiting for a reader, and which of them goes next.
import ./ledger { PageId }
import ./urgency { Lead, Urgency }

// A page rests after a failed try, so that a moment's trouble doesn't use up all of its tries.
const rest = 20s

data Resting { until: MonotonicTime, stack: PageId, page: PageId }

// `queued` has each stack's pages, in order.
pub type Backlog {
  queued: Map<PageId, List<PageId>> = Map(),
  resting: Deque<Resting> = Deque(),
  failures: Map<PageId, Int> = Map(),
}
  claim every _, pages in @queued { not pages.is_empty() }

pub fn Backlog.new() -> Backlog { Backlog {} }

pub fn Backlog.is_empty(self) -> Bool { @queued.is_empty() and @resting.is_empty() }

// Does nothing if the page is queued already.
pub fn Backlog.add(edit self, stack: PageId, page: PageId) {
  edit pages = @queued.get_or_insert(stack, [])
  at = pages.partition_point(other => other < page)
  if pages.get(at) != page { pages.insert(at, page) }
}

// Queues a page that has been sent back from the tray, with all its tries.
pub fn Backlog.start_over(edit self, stack: PageId, page: PageId) {
  _ = @failures.swap_remove(page)
  @add(stack, page)
}

// Notes a failed try, and returns whether the page gets another.
pub fn Backlog.note_failure(
  edit self,
  stack: PageId,
  page: PageId,
  max_tries: Int,
  now: MonotonicTime,
) -> Bool {
  @failures.increment(page)
  if @failures[page] >= max_tries { return false }
  @resting.push_back(Resting { until: now + rest, stack, page })
  true
}

// Takes the most urgent page, and the oldest of those that are equally urgent. No page is more
// urgent than the one above it unless it has a lead, so only the tops and the leads are compared.
pub fn Backlog.next(
  edit self,
  now: MonotonicTime,
  leads: [Lead],
  urgency_of: fn(PageId) -> Urgency,
) -> PageId? {
  while @resting.first() is some(rested) and rested.until <= now {
    @add(rested.stack, rested.page)
    _ = @resting.pop_front()
  }

  choices = @queued.map((stack, pages) => Lead { stack, page: pages[0] })
    + leads.filter_map(lead => @first_queued_from(lead))
  Lead { stack, page } = try choices.min_by(lead => (urgency_of(lead.page).rank(), lead.page))
  if @queued[stack].size == 1 {
    _ = @queued.swap_remove(stack)
  } else {
    _ = @queued[stack].remove(@queued[stack].partition_point(other => other < page))
  }

  page
}

// The lead's own page may be resting, or with a reader.
fn Backlog.first_queued_from(self, lead: Lead) -> Lead? {
  pages = try @queued.get(lead.stack)
  Lead { ..lead, page: try pages.get(pages.partition_point(other => other < lead.page)) }
}
