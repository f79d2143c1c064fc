// Works out what to ask a client for, and whether they've been asked for it already.
import ./assembly { Form }
import ./books { Ask, Gap }
import ./catalog { Catalog }
import ./checklist { Checklist, Need }
import ./names { Name }

// A line of a letter. It asks for the pages that `begun` lacks, or else for a whole form.
pub data Item { need: Need, begun: Form? }

// Returns what's missing, as a person would list it.
pub fn items(types: Catalog, checked: Checklist) -> List<Item> {
  claim every item in result {
    checked.missing.has(item.need) and is_item_for(types, checked.forms, item)
  }

  claim every item in result { item == item_for(types, checked.forms, item.need) }
  claim every need in checked.missing {
    need.issuer is none or result.has(item_for(types, checked.forms, need))
  }

  claim every need in checked.missing {
    any item in result {
      item.need.original == need.original
        and (need.issuer is none or need.issuer == item.need.issuer)
    }
  }

  checked.missing
    .filter(need => not is_covered(need, checked.missing))
    .map(need => item_for(types, checked.forms, need))
}

// A form that may come from anyone isn't listed beside the same form from a named issuer, since
// that one would meet both needs.
fn is_covered(need: Need, missing: [Need]) -> Bool {
  need.issuer is none
    and missing.any(other => other.issuer is not none and other.original == need.original)
}

pub fn item_for(types: Catalog, forms: [Form], need: Need) -> Item {
  claim result.need == need and is_item_for(types, forms, result)
  claim result.issuer() == need.issuer
    or (need.issuer is none and any form in forms {
      result.issuer() == form.id.issuer and checklist.would_meet(types, form.id, need)
    })

  Item { need, begun: forms.first_where(form => need.is_for(types, form.id)) }
}

pub spec fn is_item_for(types: Catalog, forms: [Form], item: Item) -> Bool {
  if item.begun is some(begun) {
    forms.has(begun) and checklist.would_meet(types, begun.id, item.need)
  } else {
    every form in forms { not checklist.would_meet(types, form.id, item.need) }
  }
}

// Returns the issuer that the letter names.
pub fn Item.issuer(self) -> Name? { @begun?.id.issuer else @need.issuer }

pub fn Item.page_count(self, types: Catalog) -> Int {
  if @begun is some(form) { form.missing_numbers().size } else { types[@need.original].pages }
}

// Returns the type of the edition that the letter names.
pub fn Item.edition(self) -> Name { @begun?.id.form_type else @need.original }

// Returns what the books keep of it, as a line of a letter.
pub fn Item.ask(self) -> Ask {
  claim is_line_for(result, self)

  form = @begun else return Ask { need: @need, begun: none }
  numbers = Set.of(form.missing_numbers())
  Ask { need: @need, begun: form.id.form_type, issuer: form.id.issuer, numbers }
}

// Returns whether these lines of letters have asked for each page that this lacks.
pub fn Item.is_asked_for(self, types: Catalog, asked: [Ask], missing: [Need]) -> Bool {
  claim result == every number: Int {
    if @lacks(types, number) {
      any ask in asked { asks_for(ask, self, number, missing) }
    }
  }

  is_asked_whole = @edition() == @need.original
    and asked.any(
      ask => ask.begun is none
        and (ask.need == @need or (ask.need == @need.from_anyone() and @begins_anyones(missing)))
    )
  if is_asked_whole { return true }

  parts =
    asked.filter(ask => ask.need == @need and ask.begun == @edition() and ask.issuer == @issuer())
  @missing_numbers(types).all(number => parts.any(ask => ask.numbers.has(number)))
}

fn Item.missing_numbers(self, types: Catalog) -> List<Int> {
  claim every number: Int { result.has(number) == @lacks(types, number) }

  if @begun is some(form) { return form.missing_numbers() }
  List.filled_by(types[@need.original].pages, index => index + 1)
}

// Returns what the books keep of it, as a line of a notice.
pub fn Item.gap(self) -> Gap { Gap { need: @need, begun: @begun?.id.form_type } }

// Returns whether this says more than the notices that were sent before. Those go by editions,
// whichever pages they lack.
pub fn Item.is_new(self, sent: [Gap], missing: [Need]) -> Bool {
  not @is_among(sent) and not @continues_an_answer(sent, missing)
}

// Calling a form missing covers each of its pages, but not those of a later correction.
pub fn Item.is_among(self, sent: [Gap]) -> Bool {
  claim if sent.has(@gap()) { result }
  claim if result {
    any gap in sent { gap.need == @need }
  }

  sent.any(gap => gap.need == @need and (gap.begun else gap.need.original) == @edition())
}

pub fn Item.continues_an_answer(self, sent: [Gap], missing: [Need]) -> Bool {
  claim if result { @begun is not none and missing.has(@need.from_anyone()) }
  claim if result {
    any gap in sent { gap.need == @need.from_anyone() }
  }

  @begins_anyones(missing) and sent.has(Gap { need: @need.from_anyone(), begun: none })
}

// Returns whether this is the rest of a form that the client may have begun in answer to a request
// for anyone's. Once another form has met that need, the request no longer asks for this one.
fn Item.begins_anyones(self, missing: [Need]) -> Bool {
  @begun?.id.form_type == @need.original and missing.has(@need.from_anyone())
}

// The terms of the claims.

pub spec fn Item.lacks(self, types: Catalog, number: Int) -> Bool {
  if @begun is some(form) {
    1 <= number <= form.pages.size and form.pages[number - 1] is none
  } else {
    catalog.has_page(types, @need.original, number)
  }
}

// The line has just the pages that the item names, or its whole form.
pub spec fn is_line_for(ask: Ask, item: Item) -> Bool {
  ask.need == item.need
    and ask.begun == item.begun?.id.form_type
    and if item.begun is some(form) {
      ask.issuer == form.id.issuer and every number: Int {
        ask.numbers.has(number)
          == (1 <= number <= form.pages.size and form.pages[number - 1] is none)
      }
    }
}

// The line named that very page, or asked for the whole of its form, which isn't a correction.
pub spec fn asks_for(ask: Ask, item: Item, number: Int, missing: [Need]) -> Bool {
  if ask.begun is some(edition) {
    ask.need == item.need
      and edition == item.edition()
      and ask.issuer == item.issuer()
      and ask.numbers.has(number)
  } else {
    item.edition() == item.need.original
      and (ask.need == item.need
        or (item.begun is not none
          and ask.need == item.need.from_anyone()
          and missing.has(ask.need)))
  }
}
