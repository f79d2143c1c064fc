// Puts a client's pages together into forms, and leaves out the editions that have been corrected.
import ./catalog { Catalog }
import ./ledger { FormId, Label, Ledger, PageId }
import ./names { Name }

// `pages` has a slot for each page of the form, which is none until that page has been read.
pub data Form { id: FormId, pages: List<PageId?> }

pub fn Form.is_whole(self) -> Bool {
  claim result == every page in @pages { page is not none }

  @pages.all(page => page is not none)
}

pub fn Form.missing_numbers(self) -> List<Int> {
  claim every number in result { 1 <= number <= @pages.size and @pages[number - 1] is none }
  claim every index, page in @pages { page is not none or result.has(index + 1) }

  var numbers = List<Int>()
  for index, page in @pages {
    if page is none { numbers.push(index + 1) }
  }

  numbers
}

// Returns the latest edition of each of the client's forms. The first page of a correction replaces
// the edition before it, since that's then known to be wrong.
pub fn latest_forms(pages: Ledger, types: Catalog, client: Name) -> List<Form> {
  require every id in pages.forms_of(client) { types.has(id.form_type) }
  claim every form in result {
    pages.forms_of(client).has(form.id) and is_assembled(pages, types, form)
  }

  claim every form in result {
    has_its_pages(pages, form)
      and (every slot in form.pages { slot is not none }) == has_every_page(pages, types, form.id)
  }

  claim every id in pages.forms_of(client) {
    (any form in result { form.id == id })
      == not (any other in pages.forms_of(client) { corrects(types, other, id) })
  }

  begun = pages.forms_of(client)
  latest = begun.filter(id => not begun.any(other => replaces(types, other, id)))
  latest.map(id => assemble(pages, types, id))
}

pub fn assemble(pages: Ledger, types: Catalog, id: FormId) -> Form {
  claim result.id == id and is_assembled(pages, types, result)
  claim has_its_pages(pages, result)
  claim (every slot in result.pages { slot is not none }) == has_every_page(pages, types, id)

  size = types[id.form_type].pages
  slots = List.filled_by(size, index => pages.find(Label { form: id, number: index + 1 }))
  prove every number in 1..=size {
    slots[number - 1] == pages.form_pages.get(Label { form: id, number })
  }

  Form { id, pages: slots }
}

pub fn replaces(types: Catalog, later: FormId, earlier: FormId) -> Bool {
  claim result == corrects(types, later, earlier)

  later_type = types[later.form_type]
  earlier_type = types[earlier.form_type]
  later.issuer == earlier.issuer
    and later_type.original == earlier_type.original
    and later_type.corrections > earlier_type.corrections
}

// Each page in the form was read as that very page of that very edition, so editions never mix. A
// slot is empty only if no page was read as that.
pub spec fn is_assembled(pages: Ledger, types: Catalog, form: Form) -> Bool {
  types.get(form.id.form_type) is some(form_type)
    and form.pages.size == form_type.pages
    and every index, slot in form.pages {
      if slot is some(page) {
        pages.places.get(page) is some(:in_form(label))
          and label.form == form.id
          and label.number == index + 1
      } else {
        every label, _ in pages.form_pages { label.form != form.id or label.number != index + 1 }
      }
    }
}

pub spec fn has_its_pages(pages: Ledger, form: Form) -> Bool {
  every label, page in pages.form_pages {
    if label.form == form.id and 1 <= label.number <= form.pages.size {
      form.pages[label.number - 1] == page
    }
  }
}

pub spec fn corrects(types: Catalog, later: FormId, earlier: FormId) -> Bool {
  types.get(later.form_type) is some(new)
    and types.get(earlier.form_type) is some(prior)
    and later.issuer == earlier.issuer
    and new.original == prior.original
    and new.corrections > prior.corrections
}

pub spec fn has_every_page(pages: Ledger, types: Catalog, id: FormId) -> Bool {
  types.get(id.form_type) is some(form_type)
    and every number in 1..=form_type.pages { pages.form_pages.has(Label { form: id, number }) }
}

pub spec fn is_corrected(pages: Ledger, types: Catalog, id: FormId) -> Bool {
  any other in pages.forms_of(id.client) { corrects(types, other, id) }
}

// Only such a form may go to a preparer.
pub spec fn is_ready(pages: Ledger, types: Catalog, id: FormId) -> Bool {
  has_every_page(pages, types, id) and not is_corrected(pages, types, id)
}

pub spec fn is_latest_of(pages: Ledger, types: Catalog, latest: FormId, id: FormId) -> Bool {
  (latest == id or corrects(types, latest, id)) and not is_corrected(pages, types, latest)
}

// Corrections can't go round in a circle, so they never leave a form with no edition.
pub proof fn has_a_latest_edition(pages: Ledger, types: Catalog, client: Name, id: FormId) {
  require pages.forms_of(client).has(id)
  claim any latest in pages.forms_of(client) { is_latest_of(pages, types, latest, id) }

  later = pages.forms_of(client).filter(other => corrects(types, other, id))
  if later.max_by(other => types.get(other.form_type)?.corrections else 0) is some(latest) {
    prove is_latest_of(pages, types, latest, id)
  }
}
