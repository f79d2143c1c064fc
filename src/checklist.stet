// Checks a client's forms against what's expected of them, and decides whether the file is
// complete.
import ./assembly { Form }
import ./catalog { Catalog, Implication }
import ./ledger { FormId, Ledger, PageId }
import ./names { Name }

// An expected form, in any edition. If it has no issuer, anyone's will do.
pub data Need { original: Name, issuer: Name? }

pub fn Need.from_anyone(self) -> Need { Need { original: @original, issuer: none } }

// Only `check_file` makes one of these.
pub type Checklist {
  pub readonly client: Name,
  pub readonly forms: List<Form>,    // The latest editions, whole or not.
  pub readonly missing: List<Need>,  // Neither present nor waived.
  pub readonly excused: List<Need>,  // Not present, but waived.
}

// `listed` is what the client had last year.
pub fn check_file(
  pages: Ledger,
  types: Catalog,
  client: Name,
  listed: [Need],
  waived: [Need],
) -> Checklist {
  require every id in pages.forms_of(client) { types.has(id.form_type) }
  claim result.client == client and result.forms == assembly.latest_forms(pages, types, client)
  claim every need: Need {
    result.missing.has(need)
      == (is_expected(types, listed, pages.forms_of(client), need)
        and not is_present(types, result.forms, need)
        and not waived.has(need))
  }

  claim every need: Need {
    result.excused.has(need)
      == (is_expected(types, listed, pages.forms_of(client), need)
        and not is_present(types, result.forms, need)
        and waived.has(need))
  }

  claim every need: Need {
    is_present(types, result.forms, need) == is_met(pages, types, client, need)
  }

  forms = assembly.latest_forms(pages, types, client)
  absent = expected(types, listed, pages.forms_of(client))
    .filter(need => not has_whole(types, forms, need))
  Checklist {
    client,
    forms,
    missing: absent.filter(need => not waived.has(need)),
    excused: absent.filter(need => waived.has(need)),
  }
}

// A form is expected if it was listed, if any page of it has come, or if one that has come implies
// it.
pub spec fn is_expected(types: Catalog, listed: [Need], begun: [FormId], need: Need) -> Bool {
  listed.has(need) or any id in begun { calls_for(types, id, need) }
}

spec fn calls_for(types: Catalog, id: FormId, need: Need) -> Bool {
  form_type = types.get(id.form_type) else return false
  (need.original == form_type.original and need.issuer == id.issuer)
    or any implied in form_type.implies {
      need.original == implied.original
        and if implied.from_anyone { need.issuer is none } else { need.issuer == id.issuer }
    }
}

spec fn is_present(types: Catalog, forms: [Form], need: Need) -> Bool {
  any form in forms {
    types.get(form.id.form_type) is some(form_type)
      and form_type.original == need.original
      and (need.issuer is none or need.issuer == form.id.issuer)
      and every page in form.pages { page is not none }
  }
}

// The same, in terms of the pages that have been read.
pub spec fn is_met(pages: Ledger, types: Catalog, client: Name, need: Need) -> Bool {
  any id in pages.forms_of(client) {
    would_meet(types, id, need) and assembly.is_ready(pages, types, id)
  }
}

pub spec fn would_meet(types: Catalog, id: FormId, need: Need) -> Bool {
  types.get(id.form_type) is some(form_type)
    and form_type.original == need.original
    and (need.issuer is none or need.issuer == id.issuer)
}

fn expected(types: Catalog, listed: [Need], begun: [FormId]) -> List<Need> {
  claim every need: Need { result.has(need) == is_expected(types, listed, begun, need) }

  var needs = Set.of(listed)
  for at, id in begun {
    invariant every need: Need {
      needs.has(need) == is_expected(types, listed, begun[..at], need)
    }

    needs.extend(needs_of(types, id))
  }

  needs.keys()
}

fn needs_of(types: Catalog, id: FormId) -> List<Need> {
  claim every need: Need { result.has(need) == calls_for(types, id, need) }

  form_type = types[id.form_type]
  var needs = form_type.implies.map(implied => implied_need(implied, id.issuer))
  needs.insert(0, Need { original: form_type.original, issuer: id.issuer })
  needs
}

fn implied_need(implied: Implication, issuer: Name) -> Need {
  Need { original: implied.original, issuer: if implied.from_anyone { none } else { issuer } }
}

fn has_whole(types: Catalog, forms: [Form], need: Need) -> Bool {
  claim result == is_present(types, forms, need)

  forms.any(form => need.is_for(types, form.id) and form.is_whole())
}

pub fn Need.is_for(self, types: Catalog, id: FormId) -> Bool {
  claim result == would_meet(types, id, self)

  types[id.form_type].original == @original and (@issuer is none or @issuer == id.issuer)
}

// A file that may be released. Handing one over takes this type, so the check can't be skipped.
pub type CompleteFile { pub readonly checklist: Checklist }
  claim @checklist.missing.is_empty()

pub fn Checklist.complete(take self) -> CompleteFile? {
  claim (result is not none) == old @missing.is_empty()
  claim if result is some(file) { file.checklist == old self }

  if @missing.is_empty() { CompleteFile { checklist: self } } else { none }
}

// Returns what the preparer gets. It leaves out a form that was waived with only some of its pages.
pub fn CompleteFile.forms(self) -> List<Form> {
  claim every form in result { @checklist.forms.has(form) and not form.pages.has(none) }
  claim every form in @checklist.forms { result.has(form) or form.pages.has(none) }

  @checklist.forms.filter(form => form.is_whole())
}

pub fn CompleteFile.pages(self) -> List<PageId> {
  claim every page: PageId {
    result.has(page) == any form in @forms() { form.pages.has(page) }
  }

  @forms().flat_map(form => form.pages.filter_map(slot => slot))
}

// Whatever is listed, no paper that a client brought is silently left out of their file. Its form
// is handed over, unless that was corrected or someone waived it.
pub proof fn nothing_is_left_out(
  pages: Ledger,
  types: Catalog,
  client: Name,
  listed: [Need],
  waived: [Need],
  id: FormId,
) {
  require every each_id in pages.forms_of(client) { types.has(each_id.form_type) }
  require pages.forms_of(client).has(id)
  claim if check_file(pages, types, client, listed, waived).complete() is some(file) {
    waived.has(Need { original: types[id.form_type].original, issuer: id.issuer })
      or any form in file.forms() {
        form.id.issuer == id.issuer
          and types[form.id.form_type].original == types[id.form_type].original
          and types[form.id.form_type].corrections >= types[id.form_type].corrections
      }
  }
}
