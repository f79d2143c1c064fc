// Judges how likely an unread page is to complete a file that a preparer is waiting for.
import ./books { Books }
import ./ledger { Ledger, PageId }
import ./names { Name }
import ./stacks { Neighbor, Side, Stacks }

// The clients whose files are awaited, each with the number of pages that's missing.
pub type Awaited = Map<Name, Int>

pub type Urgency =
  | beside_awaited(pages_missing: Int)
  | top_of_unknown_stack  // It could be anyone's, and one read tells.
  | in_unknown_stack      // A page above it is being read.
  | ordinary

// Lower ranks are read first.
pub fn Urgency.rank(self) -> (Int, Int) {
  match self {
    :beside_awaited(pages_missing) => (0, pages_missing)
    :top_of_unknown_stack => (1, 0)
    :in_unknown_stack => (2, 0)
    :ordinary => (3, 0)
  }
}

// An unread page that's worth a look.
pub data Lead { stack: PageId, page: PageId }

// Returns the unread pages beside the awaited clients' own. After a retry or a restart, those may
// be far from the first unread page of their stack.
pub fn leads(piles: Stacks, records: Books, awaited: Awaited) -> List<Lead> {
  var found = List<Lead>()
  for client, _ in awaited {
    account = records.accounts.get(client) else continue
    for own in account.pages {
      for side in Side.all {
        if piles.neighbor(records.ledger, own, side) is :unread(page) {
          found.push(Lead { stack: piles.stack_of(page), page })
        }
      }
    }
  }

  found
}

pub fn of(page: PageId, piles: Stacks, pages: Ledger, awaited: Awaited) -> Urgency {
  if awaited.is_empty() { return :ordinary }

  var before = piles.neighbor(pages, page, :before)
  is_top = before is :edge(_)
  while before is :unread(earlier) { before = piles.neighbor(pages, earlier, :before) }
  after = piles.neighbor(pages, page, :after)

  shortfalls = [before, after].filter_map(neighbor => pages_missing(neighbor, awaited))
  if shortfalls.min() is some(fewest) { return :beside_awaited(fewest) }
  if before is :client(_) or after is :client(_) { return :ordinary }
  if is_top { :top_of_unknown_stack } else { :in_unknown_stack }
}

fn pages_missing(neighbor: Neighbor, awaited: Awaited) -> Int? {
  :client(client) = neighbor else return none
  awaited.get(client)
}
