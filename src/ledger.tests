fn label(form_type: Str, number: Int) -> Label {
  Label {
    form: FormId { client: Name("Ann"), issuer: Name("Acme"), form_type: Name(form_type) },
    number,
  }
}

test "a second scan of a page is a duplicate, and the same page of a correction isn't" {
  var ledger = Ledger()
  for _ in 0..5 { _ = ledger.add_page() }
  ledger.file(1, label("W-2", 1))
  ledger.file(0, label("w-2", 1))
  ledger.file(2, label("W-2c", 1))
  ledger.put_in_tray(4, :rejected("blank"))

  expect ledger.places == [
    :duplicate(label("W-2", 1)),
    :in_form(label("W-2", 1)),
    :in_form(label("W-2c", 1)),
    :unread,
    :unreadable(:rejected("blank")),
  ]
  expect ledger.forms_of(Name("Ann")) == [label("W-2", 1).form, label("W-2c", 1).form]
  expect ledger.forms_of(Name("Bo")).is_empty()
}

test "a slot goes to its earliest-scanned duplicate, and a form with no page left isn't begun" {
  var ledger = Ledger()
  (first, second) = (label("K-1", 1), label("K-1", 2))
  own: List<PageId> = [3, 2, 1, 0]
  for _ in own { _ = ledger.add_page() }
  for page in [3, 2, 1] { ledger.file(page, first) }
  ledger.file(0, second)

  ledger.take_out(3, own)
  expect ledger.places == [:in_form(second), :in_form(first), :duplicate(first), :unread]
  ledger.take_out(2, own)
  expect ledger.places == [:in_form(second), :in_form(first), :unread, :unread]
  ledger.take_out(1, own)
  expect ledger.find(first) is none and ledger.forms_of(Name("Ann")) == [first.form]
  ledger.take_out(0, own)
  expect ledger.forms_of(Name("Ann")).is_empty()
}
