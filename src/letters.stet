// Works out what to ask a client for, and whether they've been asked for it already.
import ./assembly { Form }
import ./books { Gap }
import ./catalog { Catalog }
import ./checklist { Checklist, Need }
import ./names { Name }

// A line of a letter. It asks for the pages that `begun` lacks, or else for a whole form.
pub data Item { need: Need, begun: Form? }

// Returns what's missing, as a person would list it.
pub fn items(types: Catalog, checked: Checklist) -> List<Item> {
  checked.missing
    .filter(need => not is_covered(need, checked.missing))
    .map(need => item_for(types, checked.forms, need))
}

// A form that may come from anyone isn't listed beside the same form from a named issuer, since
// that one would meet both needs.
fn is_covered(need: Need, missing: [Need]) -> Bool {
  need.issuer is none
    and missing.any(other => other.issuer is not none and other.original == need.original)
}

fn item_for(types: Catalog, forms: [Form], need: Need) -> Item {
  Item { need, begun: forms.first_where(form => need.is_for(types, form.id)) }
}

// Returns the issuer that the letter names.
pub fn Item.issuer(self) -> Name? { @begun?.id.issuer else @need.issuer }

pub fn Item.page_count(self, types: Catalog) -> Int {
  if @begun is some(form) { form.missing_numbers().size } else { types[@need.original].pages }
}

// Returns what the books keep of it.
pub fn Item.gap(self) -> Gap { Gap { need: @need, begun: @begun?.id.form_type } }

// Asking for a form asks for each of its pages, but not for those of a later correction.
pub fn Item.is_among(self, requested: [Gap]) -> Bool {
  edition = @begun?.id.form_type else @need.original
  requested.any(gap => gap.need == @need and (gap.begun else gap.need.original) == edition)
}
