// What must never happen to a client, stated in terms of the pages that have been read.
part of practice

// A letter asks for no page that has been read, for nothing that's waived, and for no page of an
// edition that has been corrected.
pub proof fn letter_asks_for_nothing_needless(now: Practice, client: Name, item: Item) {
  require owed.items(now.lists.types, now.checklist(client)).has(item)
  claim now.is_missing(client, item.need)
  claim if item.begun is some(form) {
    form.id.client == client
      and not assembly.is_corrected(now.books.ledger, now.lists.types, form.id)
      and not form.missing_numbers().is_empty()
  }

  claim if item.begun is some(form) {
    every number in form.missing_numbers() {
      not now.books.ledger.form_pages.has(Label { form: form.id, number })
    }
  }

  claim if item.begun is none {
    every id in now.books.ledger.forms_of(client) {
      not checklist.would_meet(now.lists.types, id, item.need)
    }
  }

  if item.begun is some(form) {
    prove assembly.has_its_pages(now.books.ledger, form)
    prove not assembly.is_ready(now.books.ledger, now.lists.types, form.id)
    prove any slot in form.pages { slot is none }
  }

  prove every id in now.books.ledger.forms_of(client) {
    if now.lists.types.has(id.form_type) {
      any latest in now.books.ledger.forms_of(client) {
        assembly.is_latest_of(now.books.ledger, now.lists.types, latest, id)
      }
    }
  } by {
    assembly.has_a_latest_edition(now.books.ledger, now.lists.types, client, id)
  }
}

// A client who sends all that the letter asks for has met every need that was missing, unless a
// correction has come meanwhile. `later` has the pages that they had and those that they sent.
pub proof fn answering_the_letter_is_enough(
  now: Practice,
  client: Name,
  later: Ledger,
  need: Need,
) {
  require every label, _ in now.books.ledger.form_pages { later.form_pages.has(label) }
  require every item in owed.items(now.lists.types, now.checklist(client)) {
    if item.begun is some(form) {
      not assembly.is_corrected(later, now.lists.types, form.id)
        and every index, slot in form.pages {
          slot is not none or later.form_pages.has(Label { form: form.id, number: index + 1 })
        }
    } else {
      checklist.is_met(later, now.lists.types, client, item.need)
    }
  }

  require now.is_missing(client, need)
  claim checklist.is_met(later, now.lists.types, client, need)

  types = now.lists.types
  checked = now.checklist(client)
  prove every item in owed.items(types, checked) {
    if item.begun is some(form) {
      assembly.is_assembled(now.books.ledger, types, form)
        and form.id.client == client
        and later.forms_of(client).has(form.id)
    }
  }

  prove every item in owed.items(types, checked) {
    if item.begun is some(form) {
      every number in 1..=form.pages.size {
        (form.pages[number - 1] is none
            or now.books.ledger.form_pages.has(Label { form: form.id, number }))
          and later.form_pages.has(Label { form: form.id, number })
      }
    }
  }

  prove every item in owed.items(types, checked) {
    checklist.is_met(later, types, client, item.need)
  }
}

// No return is stuck for a page that nobody was asked for. If no letter is due, then an earlier one
// named that page, or asked for the whole form from its issuer or from anyone.
pub proof fn no_missing_page_goes_unasked(
  now: Practice,
  page: Label,
  need: Need,
  checked: Checklist,
) {
  require checked == now.checklist(page.form.client) and not letters.has_unasked_page(now, checked)
  require now.is_missing(page.form.client, need) and need.issuer == page.form.issuer
  require catalog.has_page(now.lists.types, page.form.form_type, page.number)
  require not now.books.ledger.form_pages.has(page)

  // It's a page of the latest edition that has been begun, or else of the original.
  require every id in now.books.ledger.forms_of(page.form.client) {
    if checklist.would_meet(now.lists.types, id, need) {
      id == page.form or assembly.is_corrected(now.books.ledger, now.lists.types, id)
    }
  }

  require page.form.form_type == need.original or any form in checked.forms {
    form.id == page.form and checklist.would_meet(now.lists.types, form.id, need)
  }

  claim any ask in now.books.account(page.form.client).asked {
    if ask.begun is some(edition) {
      edition == page.form.form_type
        and ask.issuer == page.form.issuer
        and ask.numbers.has(page.number)
    } else {
      ask.need.original == page.form.form_type
        and (ask.need.issuer is none or ask.need.issuer == page.form.issuer)
    }
  }

  item = owed.item_for(now.lists.types, checked.forms, need)
  prove owed.items(now.lists.types, checked).has(item)
  prove item.edition() == page.form.form_type and item.issuer() == page.form.issuer
  prove if item.begun is some(form) {
    form.id == page.form and assembly.is_assembled(now.books.ledger, now.lists.types, form)
  }

  prove item.lacks(now.lists.types, page.number)
}

// Once a form has come whole, no file goes out without it or a correction of it, unless someone
// waives it afterward.
pub proof fn old_waiver_drops_no_form(now: Practice, client: Name, id: FormId) {
  require now.books.ledger.forms_of(client).has(id)
  require every waiver in now.books.account(client).waivers {
    if checklist.would_meet(now.lists.types, id, waiver.need) {
      waivers.has_come_since(now.books.ledger, now.lists.types, id, waiver)
    }
  }

  claim if now.standing(client) is :due(file, _) {
    any form in file.forms() {
      form.id.issuer == id.issuer
        and now.lists.types[form.id.form_type].original == now.lists.types[id.form_type].original
    }
  }

  if now.standing(client) is :due(_, _) {
    // The form's own need is expected and isn't waived, so a complete file has met it.
    need = Need { original: now.lists.types[id.form_type].original, issuer: id.issuer }
    prove checklist.is_met(now.books.ledger, now.lists.types, client, need)
  }
}

// No page that was filed for a client is kept from their preparer. It's handed over, or a
// correction of its form is, or else the cover lists it. No page is both handed over and listed.
pub proof fn no_page_goes_unmentioned(
  now: Practice,
  page: PageId,
  label: Label,
  file: CompleteFile,
  handover: Handover,
  listed: [Remark],
) {
  require now.has_slots() and now.books.ledger.places.get(page) == :in_form(label)
  require now.standing(label.form.client) == :due(file, handover)
  require listed == remarks.on_file(now, file.checklist)

  // `catalog.parse` refuses two corrections of one form, so a form's editions have an order.
  require every name, one in now.lists.types {
    every other_name, other in now.lists.types {
      name == other_name or one.original != other.original or one.corrections != other.corrections
    }
  }

  claim if listed.has(:held(page)) {
    not handover.pages.has(page)
  } else {
    handover.pages.has(page)
      or any form in file.forms() { assembly.corrects(now.lists.types, form.id, label.form) }
  }

  (pages, types, client) = (now.books.ledger, now.lists.types, label.form.client)
  need = Need { original: types[label.form.form_type].original, issuer: label.form.issuer }
  prove pages.form_pages.get(label) == page and pages.forms_of(client).has(label.form)
  prove not now.is_missing(client, need)
  prove file.checklist.excused.has(need) == not checklist.is_met(pages, types, client, need)

  prove every id in pages.forms_of(client) {
    if assembly.is_ready(pages, types, id) {
      any form in file.forms() { form.id == id }
    }
  }

  prove every id in pages.forms_of(client) {
    if assembly.is_ready(pages, types, id) and checklist.would_meet(types, id, need) {
      id == label.form or assembly.corrects(types, id, label.form)
    }
  }
}
