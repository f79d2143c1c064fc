// Works out what to ask a client for, and whether they've been asked for it already.
import ./assembly { Form }
import ./books { Gap }
import ./catalog { Catalog }
import ./checklist { Checklist, Need }
import ./names { Name }

// A line of a letter. It asks for the pages that `begun` lacks, or else for a whole form.
pub data Item { need: Need, begun: Form? }

// Returns what's missing, as a person would list it.
pub fn items(types: Catalog, checked: Checklist) -> List<Item> {
  claim every item in result {
    checked.missing.has(item.need) and is_item_for(types, checked.forms, item)
  }

  claim every item in result { item == item_for(types, checked.forms, item.need) }
  claim every need in checked.missing {
    need.issuer is none or result.has(item_for(types, checked.forms, need))
  }

  claim every need in checked.missing {
    any item in result {
      item.need.original == need.original
        and (need.issuer is none or need.issuer == item.need.issuer)
    }
  }

  checked.missing
    .filter(need => not is_covered(need, checked.missing))
    .map(need => item_for(types, checked.forms, need))
}

// A form that may come from anyone isn't listed beside the same form from a named issuer, since
// that one would meet both needs.
fn is_covered(need: Need, missing: [Need]) -> Bool {
  need.issuer is none
    and missing.any(other => other.issuer is not none and other.original == need.original)
}

pub fn item_for(types: Catalog, forms: [Form], need: Need) -> Item {
  claim result.need == need and is_item_for(types, forms, result)
  claim result.issuer() == need.issuer
    or (need.issuer is none and any form in forms {
      result.issuer() == form.id.issuer and checklist.would_meet(types, form.id, need)
    })

  Item { need, begun: forms.first_where(form => need.is_for(types, form.id)) }
}

pub spec fn is_item_for(types: Catalog, forms: [Form], item: Item) -> Bool {
  if item.begun is some(begun) {
    forms.has(begun) and checklist.would_meet(types, begun.id, item.need)
  } else {
    every form in forms { not checklist.would_meet(types, form.id, item.need) }
  }
}

// Returns the issuer that the letter names.
pub fn Item.issuer(self) -> Name? { @begun?.id.issuer else @need.issuer }

pub fn Item.page_count(self, types: Catalog) -> Int {
  if @begun is some(form) { form.missing_numbers().size } else { types[@need.original].pages }
}

// Returns what the books keep of it.
pub fn Item.gap(self) -> Gap { Gap { need: @need, begun: @begun?.id.form_type } }

// Returns whether this says more than the items that were sent before.
pub fn Item.is_new(self, sent: [Gap], missing: [Need]) -> Bool {
  not @is_among(sent) and not @continues_an_answer(sent, missing)
}

// Asking for a form asks for each of its pages, but not for those of a later correction.
pub fn Item.is_among(self, requested: [Gap]) -> Bool {
  claim if requested.has(@gap()) { result }
  claim if result {
    any gap in requested { gap.need == @need }
  }

  edition = @begun?.id.form_type else @need.original
  requested.any(gap => gap.need == @need and (gap.begun else gap.need.original) == edition)
}

// Returns whether this is the rest of a form that the client began in answer to a request for
// anyone's. Once another form has met that need, the request no longer asks for this one.
pub fn Item.continues_an_answer(self, requested: [Gap], missing: [Need]) -> Bool {
  claim if result { @begun is not none and missing.has(@need.from_anyone()) }
  claim if result {
    any gap in requested { gap.need == @need.from_anyone() }
  }

  @begun?.id.form_type == @need.original
    and missing.has(@need.from_anyone())
    and requested.has(Gap { need: @need.from_anyone(), begun: none })
}
