import ./samples

fn need(issuer: Str?, form: Str) -> Need {
  Need { original: Name(form), issuer: issuer.map(spelling => Name(spelling)) }
}

fn checked(readings: [(Str, Str, Int)], listed: [Need] = [], waived: [Need] = []) -> Checklist {
  check_file(samples.anns_pages(readings), samples.types(), Name("Ann"), listed, waived)
}

test "a listed form has to be whole, and from its own issuer" {
  listed = [need("Oak", "K-1"), need("Acme", "W-2")]
  expect checked([("Oak", "K-1", 2), ("Elm", "W-2", 1)], listed).missing == listed
}

test "a correction stands in for a listed original" {
  expect checked([("Acme", "W-2c", 1)], [need("Acme", "W-2")]).complete() is not none
}

test "half of a correction holds a file whose original is whole" {
  file = checked([("Oak", "K-1", 1), ("Oak", "K-1", 2), ("Oak", "K-1 amended", 1)])
  expect file.missing == [need("Oak", "K-1")]
}

test "the list grows when a form that implies another arrives" {
  listed = [need("Bank", "1099-SA")]
  expect checked([], listed).missing == listed
  expect checked([("Bank", "1099-SA", 1), ("Elm", "5498-SA", 1)], listed).missing
    == [need("Bank", "5498-SA")]
}

test "an implied form may come from anyone, if the catalog says so" {
  expect checked([("Bank", "1098", 1)]).missing == [need(none, "Tax bill")]
  expect checked([("Bank", "1098", 1), ("Town", "Tax bill", 1), ("Town", "Tax bill", 2)]).missing
    .is_empty()
}

test "a waiver completes a file, which goes without the half form" {
  file =
    try checked([("Oak", "K-1", 1), ("Acme", "W-2", 1)], waived: [need("Oak", "K-1")]).complete()
  expect file.forms().map(form => copy form.pages) == [[1]]
  expect file.checklist.excused == [need("Oak", "K-1")]
}
