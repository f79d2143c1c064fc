import ./samples

fn assembled(readings: [(Str, Str, Int)]) -> List<List<PageId?>> {
  latest_forms(samples.anns_pages(readings), samples.types(), Name("Ann"))
    .map(form => copy form.pages)
}

test "pages are put in order, and each issuer's form is its own" {
  expect assembled([("Oak", "K-1", 2), ("Elm", "K-1", 1), ("Oak", "K-1", 1)]) == [[2, 0], [1, none]]
}

test "a page of the original never fills a gap in its correction" {
  expect assembled([("Oak", "K-1", 1), ("Oak", "K-1", 2), ("Oak", "K-1 amended", 1)]) == [[2, none]]
}

test "the latest edition wins, whichever is scanned last" {
  expect assembled([("Oak", "K-1 final", 2), ("Oak", "K-1 amended", 1), ("Oak", "K-1", 1)])
    == [[none, 0]]
}

test "a correction leaves other issuers and other types alone" {
  expect assembled([("Oak", "W-2c", 1), ("Elm", "W-2", 1), ("Oak", "1098", 1)]) == [[0], [1], [2]]
}
