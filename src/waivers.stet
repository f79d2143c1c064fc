// A waiver says that a form isn't coming. It ends if the form comes whole after all, so that it
// can't excuse half of a later correction.
import ./assembly
import ./catalog { Catalog }
import ./checklist { Need }
import ./ledger { FormId, Label, Ledger }
import ./names { Name }

// `always_filled` are the client's slots that have had a page ever since it was given.
pub data Waiver { need: Need, always_filled: Set<Label> }

// Returns the needs that are still waived.
pub fn in_force(pages: Ledger, types: Catalog, client: Name, given: [Waiver]) -> List<Need> {
  require every id in pages.forms_of(client) { types.has(id.form_type) }
  claim every need: Need {
    result.has(need) == is_waived(pages, types, client, given, need)
  }

  given
    .filter(waiver => not pages.forms_of(client).any(id => ends(pages, types, id, waiver)))
    .map(waiver => waiver.need)
}

// Any edition will do, even a replaced one, so the order of reading makes no difference.
fn ends(pages: Ledger, types: Catalog, id: FormId, waiver: Waiver) -> Bool {
  claim result == has_come_since(pages, types, id, waiver)

  if not waiver.need.is_for(types, id) { return false }
  form = assembly.assemble(pages, types, id)
  if not form.is_whole() { return false }
  for number in 1..=form.pages.size {
    if not waiver.always_filled.has(Label { form: id, number }) { return true }
  }

  false
}

pub spec fn is_waived(
  pages: Ledger,
  types: Catalog,
  client: Name,
  given: [Waiver],
  need: Need,
) -> Bool {
  any waiver in given {
    waiver.need == need
      and not any id in pages.forms_of(client) { has_come_since(pages, types, id, waiver) }
  }
}

// The form is one that was waived, and it has been made whole since then.
pub spec fn has_come_since(pages: Ledger, types: Catalog, id: FormId, waiver: Waiver) -> Bool {
  checklist.would_meet(types, id, waiver.need)
    and assembly.has_every_page(pages, types, id)
    and any number in 1..=types[id.form_type].pages {
      not waiver.always_filled.has(Label { form: id, number })
    }
}
