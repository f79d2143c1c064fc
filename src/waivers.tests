import ./samples

// Returns whether Oak's K-1 is still waived, if that was done after the first `read_before` pages.
fn is_still_waived(readings: [(Str, Str, Int)], read_before: Size = 0) -> Bool {
  need = Need { original: Name("K-1"), issuer: Name("Oak") }
  always_filled = Set.of(samples.anns_pages(readings[..read_before]).form_pages.keys())
  waiver = Waiver { need, always_filled }
  in_force(samples.anns_pages(readings), samples.types(), Name("Ann"), [waiver]) == [need]
}

test "a waiver stands while no edition of its own form is whole" {
  expect is_still_waived([("Oak", "K-1", 1), ("Oak", "K-1 amended", 2)])
  expect is_still_waived([("Elm", "K-1", 1), ("Elm", "K-1", 2), ("Oak", "W-2", 1)])
}

test "a waiver ends with the form's last page, whether or not a correction was read first" {
  expect not is_still_waived([("Oak", "K-1", 1), ("Oak", "K-1", 2)], 1)
  expect not is_still_waived([("Oak", "K-1 amended", 1), ("Oak", "K-1", 1), ("Oak", "K-1", 2)])
}

test "a form that was whole before the waiver doesn't end it, even if it's scanned again" {
  expect is_still_waived(
    [("Oak", "K-1", 1), ("Oak", "K-1", 2), ("Oak", "K-1 amended", 1), ("Oak", "K-1", 2)],
    3,
  )
}
