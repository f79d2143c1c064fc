// Works out whether a client is due a letter, by comparing what they owe with what they were asked.
import ./books { Ask, Event }
import ./catalog { Catalog }
import ./checklist { Checklist, Need }
import ./owed { Item }
import ./practice { Practice }

// Returns whether a page is missing that no letter has asked for.
pub fn has_unasked_page(practice: Practice, checked: Checklist) -> Bool {
  spec asked = practice.books.account(checked.client).asked

  // Nobody gets the same letter twice, and a page that was never asked for calls for one.
  claim if every item in owed.items(practice.lists.types, checked) {
    any ask in asked { is_line_for(ask, item) }
  } {
    not result
  }

  claim result == any item in owed.items(practice.lists.types, checked) {
    any number: Int {
      item.lacks(practice.lists.types, number)
        and every ask in asked { not asks_for(ask, item, number, checked.missing) }
    }
  }

  asks = practice.books.account(checked.client).asked
  owed.items(practice.lists.types, checked)
    .any(item => not is_asked_for(item, practice.lists.types, asks, checked.missing))
}

// Returns what the books keep of a letter.
pub fn event(types: Catalog, checked: Checklist) -> Event {
  :asked(checked.client, owed.items(types, checked).map(item => line_for(item)))
}

fn line_for(item: Item) -> Ask {
  claim is_line_for(result, item)

  form = item.begun else return Ask { need: item.need, begun: none }
  numbers = Set.of(form.missing_numbers())
  Ask { need: item.need, begun: form.id.form_type, issuer: form.id.issuer, numbers }
}

// Returns whether these lines of letters have asked for each page that the item lacks.
fn is_asked_for(item: Item, types: Catalog, asked: [Ask], missing: [Need]) -> Bool {
  claim result == every number: Int {
    if item.lacks(types, number) {
      any ask in asked { asks_for(ask, item, number, missing) }
    }
  }

  is_asked_whole = item.edition() == item.need.original
    and asked.any(
      ask => ask.begun is none
        and (ask.need == item.need
          or (ask.need == item.need.from_anyone() and item.begins_anyones(missing)))
    )
  if is_asked_whole { return true }

  parts = asked.filter(
    ask => ask.need == item.need and ask.begun == item.edition() and ask.issuer == item.issuer()
  )
  item.missing_numbers(types).all(number => parts.any(ask => ask.numbers.has(number)))
}

// The terms of the claims.

// The line has just the pages that the item names, or its whole form.
pub spec fn is_line_for(ask: Ask, item: Item) -> Bool {
  ask.need == item.need
    and ask.begun == item.begun?.id.form_type
    and if item.begun is some(form) {
      ask.issuer == form.id.issuer and every number: Int {
        ask.numbers.has(number)
          == (1 <= number <= form.pages.size and form.pages[number - 1] is none)
      }
    }
}

// The line named that very page, or asked for the whole of its form, which isn't a correction.
pub spec fn asks_for(ask: Ask, item: Item, number: Int, missing: [Need]) -> Bool {
  if ask.begun is some(edition) {
    ask.need == item.need
      and edition == item.edition()
      and ask.issuer == item.issuer()
      and ask.numbers.has(number)
  } else {
    item.edition() == item.need.original
      and (ask.need == item.need
        or (item.begun is not none
          and ask.need == item.need.from_anyone()
          and missing.has(ask.need)))
  }
}
