import ./samples { add_read_page, add_unread_page }
import ./waivers

const k1 = Need { original: Name("K-1"), issuer: Name("Oak") }

fn Books.give(edit self, page: PageId, client: Str) {
  @apply(:refiled(page, Fields { client, issuer: none, form: none, page: none }))
}

fn Books.is_k1_waived(self) -> Bool {
  waivers.in_force(@ledger, samples.types(), Name("Ann"), @account(Name("Ann")).waivers).has(k1)
}

test "a page that's refiled as what it is keeps its slot from an earlier duplicate" {
  var records = Books()
  for client in ["Bo", "Ann"] { add_read_page(edit records, client, "Oak", "W-2", 1) }
  records.give(0, "Ann")
  records.give(1, "ANN")
  expect records.ledger.places is [:duplicate(_), :in_form(_)]
  expect records.account(Name("Bo")).pages.is_empty()
}

test "only a page that has been read and has all four fields can be refiled" {
  var records = Books()
  add_read_page(edit records, "Ann", "Oak", "W-2", 1)
  unread = add_unread_page(edit records)
  expect records.apply(:put_in_tray(unread)) fails OutOfTurn { .. }
  expect records.give(unread, "Bo") fails OutOfTurn { .. }
  records.apply(:put_in_tray(0))
  expect records.give(0, "Bo") fails OutOfTurn { .. }
}

test "a page is sent back each time that it fails, and is then read like any other" {
  var records = Books()
  page = add_unread_page(edit records)
  for _ in 0..2 {
    records.apply(:rejected(page, "the reader timed out"))
    records.apply(:sent_back(page))
    expect records.ledger.places == [:unread]
  }

  records.apply(:identified(page, Reading { client: "Ann", issuer: "Oak", form: "W-2", page: 1 }))
  expect records.ledger.places is [:in_form(_)]
}

test "no page is sent back that has fields, was put in the tray by hand or isn't there" {
  var records = Books()
  for _ in 0..2 { add_read_page(edit records, "Ann", "Oak", "W-2", 1) }
  for _ in 0..3 { _ = add_unread_page(edit records) }
  (labeled, blank) = (2, 3)  // Page 4 stays unread, and there's no page 5.
  for page in [labeled, blank] { records.apply(:rejected(page, "no use")) }
  records.apply(:labeled(labeled, Reading { client: "Ann", issuer: "Oak", form: "W-9", page: 1 }))
  records.apply(:put_in_tray(blank))
  expect records.apply(:sent_back(each(0..6))) fails OutOfTurn { .. }
}

test "a move ends a waiver by making its form whole, and revives it by taking that away" {
  var records = Books()
  add_read_page(edit records, "Ann", "Oak", "K-1", 1)
  add_read_page(edit records, "Bo", "Oak", "K-1", 2)
  records.apply(:waived(Name("Ann"), k1))
  records.give(1, "Ann")
  expect not records.is_k1_waived()
  records.apply(:put_in_tray(each(0, 1)))
  expect records.is_k1_waived()
}

test "a waiver of half a correction outlasts a move only if the original stays whole" {
  has_duplicate = each(false, true)
  var records = Books()
  for number in [1, 2] { add_read_page(edit records, "Ann", "Oak", "K-1", number) }
  add_read_page(edit records, "Ann", "Oak", "K-1 amended", 1)
  records.apply(:waived(Name("Ann"), k1))
  if has_duplicate { add_read_page(edit records, "Ann", "Oak", "K-1", 1) }
  records.give(0, "Bo")
  expect records.is_k1_waived()
  records.give(0, "Ann")
  expect records.is_k1_waived() == has_duplicate
}
