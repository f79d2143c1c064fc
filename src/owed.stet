// What a client still owes, as letters, notices and `status` list it.
import ./assembly { Form }
import ./catalog { Catalog }
import ./checklist { Checklist, Need }
import ./names { Name }

// The pages that `begun` lacks, or else a whole form.
pub data Item { need: Need, begun: Form? }

// Returns what's missing, as a person would list it.
pub fn items(types: Catalog, checked: Checklist) -> List<Item> {
  claim every item in result {
    checked.missing.has(item.need) and is_item_for(types, checked.forms, item)
  }

  claim every item in result { item == item_for(types, checked.forms, item.need) }
  claim every need in checked.missing {
    need.issuer is none or result.has(item_for(types, checked.forms, need))
  }

  claim every need in checked.missing {
    any item in result {
      item.need.original == need.original
        and (need.issuer is none or need.issuer == item.need.issuer)
    }
  }

  checked.missing
    .filter(need => not is_covered(need, checked.missing))
    .map(need => item_for(types, checked.forms, need))
}

// A form that may come from anyone isn't listed beside the same form from a named issuer, since
// that one would meet both needs.
fn is_covered(need: Need, missing: [Need]) -> Bool {
  need.issuer is none
    and missing.any(other => other.issuer is not none and other.original == need.original)
}

pub fn item_for(types: Catalog, forms: [Form], need: Need) -> Item {
  claim result.need == need and is_item_for(types, forms, result)
  claim result.issuer() == need.issuer
    or (need.issuer is none and any form in forms {
      result.issuer() == form.id.issuer and checklist.would_meet(types, form.id, need)
    })

  Item { need, begun: forms.first_where(form => need.is_for(types, form.id)) }
}

// Returns the issuer that a list names.
pub fn Item.issuer(self) -> Name? { @begun?.id.issuer else @need.issuer }

// Returns the type of the edition that a list names.
pub fn Item.edition(self) -> Name { @begun?.id.form_type else @need.original }

pub fn Item.missing_numbers(self, types: Catalog) -> List<Int> {
  claim every number: Int { result.has(number) == @lacks(types, number) }

  if @begun is some(form) { return form.missing_numbers() }
  List.filled_by(types[@need.original].pages, index => index + 1)
}

// Returns whether this is the rest of a form that the client may have begun when anyone's was
// missing. Once another form has met that need, this one is missing only in its own right.
pub fn Item.begins_anyones(self, missing: [Need]) -> Bool {
  @begun?.id.form_type == @need.original and missing.has(@need.from_anyone())
}

// The terms of the claims.

pub spec fn is_item_for(types: Catalog, forms: [Form], item: Item) -> Bool {
  if item.begun is some(begun) {
    forms.has(begun) and checklist.would_meet(types, begun.id, item.need)
  } else {
    every form in forms { not checklist.would_meet(types, form.id, item.need) }
  }
}

pub spec fn Item.lacks(self, types: Catalog, number: Int) -> Bool {
  if @begun is some(form) {
    1 <= number <= form.pages.size and form.pages[number - 1] is none
  } else {
    catalog.has_page(types, @need.original, number)
  }
}
