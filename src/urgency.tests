import ./backlog { Backlog }
import ./books { Books, Reading, Scan }

test "the file that's nearest to complete goes first, and a pause begins a new stack" {
  var records = Books(), piles = Stacks(15s), waiting = Backlog()
  for page, second in [0, 1, 20, 21, 40, 41, 60, 74] {
    time = Moment.from_seconds(second)
    scan = Scan { source: "front/{page}", scanned_at: time, taken_at: time }
    records.apply(:scanned(scan))
    piles.add(page, scan)
  }

  for (page, client) in [(0, "Cy"), (4, "Ann"), (7, "Bo")] {
    records.apply(:identified(page, Reading { client, issuer: "Oak", form: "K-1", page: 1 }))
  }

  for page in [1, 2, 3, 5, 6] { waiting.add(piles.stack_of(page), page) }
  awaited = Map.of_pairs([(Name("Ann"), 3), (Name("Bo"), 1)])
  var order = List<PageId>()
  while waiting.next(Clock.monotonic(), top => of(top, piles, records.ledger, awaited))
      is some(page) {
    order.push(page)
  }

  expect order == [6, 5, 2, 3, 1]
}
