// The paper that's coming in: what's lying in the scanners' folders, and the stacks that the pages
// were fed in.
import ./books { Books }
import ./ledger { PageId }
import ./scanners { Scanners, Sheet }
import ./stacks { Stacks }

// No delivery begins this long after the last look at the scanners and the lists. So a long batch
// goes out over several rounds, and pages are taken in and read between them.
const look_lifetime = 500ms

pub type Inbox {
  pub readonly scanners: Scanners,
  pub readonly stacks: Stacks,
  pause: Duration,
  ends_when_empty: Bool,  // Whether empty folders mean that no more paper is coming.
  looked_at: MonotonicTime,
}

pub fn Inbox.new(folder: Path, pause: Duration, ends_when_empty: Bool) -> Inbox {
  Inbox {
    scanners: Scanners(folder),
    stacks: Stacks(pause),
    pause,
    ends_when_empty,
    looked_at: Clock.monotonic(),
  }
}

// Returns up to `limit` finished pages. The caller has to refresh the lists afterward.
pub fn Inbox.look(edit self, limit: Size) -> List<Sheet> {
  sheets = @scanners.poll(limit)
  @looked_at = Clock.monotonic()
  sheets
}

pub fn Inbox.has_just_looked(self) -> Bool { Clock.monotonic() - @looked_at < look_lifetime }

// Takes every page, in order.
pub fn Inbox.add(edit self, records: Books, page: PageId) { @stacks.add(page, records.scans[page]) }

// Returns whether a client's run of pages may not have ended. The next could be a correction.
pub fn Inbox.may_have_more(self, records: Books, own: [PageId]) -> Bool {
  own.any(page => {
    if @stacks.neighbor(records.ledger, page, :before) is :unread(_) { return true }
    match @stacks.neighbor(records.ledger, page, :after) {
      :client(_) => false
      :unread(_) => true
      :edge(last) => @may_be_feeding(records, last)
    }
  })
}

fn Inbox.may_be_feeding(self, records: Books, last: PageId) -> Bool {
  if @ends_when_empty and @scanners.are_empty() { return false }
  if @stacks.is_continued_by(last, @scanners.waiting) { return true }

  // The age is negative if the clock has been set back.
  0s <= Clock.now() - records.scans[last].taken_at < @pause
}
