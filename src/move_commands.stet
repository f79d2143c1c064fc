// The commands that move pages: `refile`, `alias` and `retry`. This decides whether one is allowed,
// and which events carry it out.
import error
import ./books { Books, Event, Fields, Reading }
import ./catalog
import ./ledger { Column, PageId }
import ./names { Name, Spelling }
import ./practice { Practice }

pub fn refile(practice: Practice, page: PageId, fields: Fields) -> Event {
  // It never files a page that forms.csv lacks, or gives one to a stranger. Nothing else is
  // refused.
  claim succeeds
    == (fields.over(practice.books.label(page)) is some(label)
      and catalog.has_page(practice.lists.types, label.form.form_type, label.number)
      and (fields.client is none or practice.lists.clients.has(label.form.client)))
  claim if succeeds { result == :refiled(page, fields) }

  label = fields.over(practice.books.label(page))
    else fail error.other("that page has no fields, so give --client, --issuer, --form and --page")
  if fields.client is some(client) { _ = practice.find_client(client) }
  if not catalog.has_page(practice.lists.types, label.form.form_type, label.number) {
    form = fields.form else practice.spell(label.form.form_type)
    fail error.other("forms.csv has no page {label.number} of {form}")
  }

  :refiled(page, fields)
}

pub fn alias(practice: Practice, column: Column, other: Str, name: Spelling) -> List<Event> {
  claim succeeds
    == (Name(other) == Name(name)
      or (practice.lists.has(column, Name(name)) and not practice.lists.has(column, Name(other))))

  // It renames just the pages that the reader gave that name, and does nothing else.
  claim if succeeds {
    every event: Event {
      result.has(event)
        == (event == :aliased(column, Name(other), name)
          or (event is :renamed(page, changed, new)
            and changed == column
            and new == Name(name)
            and page < practice.books.scans.size
            and practice.books.read_as.get((page, column)) == Name(other)))
    }
  }

  (from, to) = (Name(other), Name(name))
  if from != to and practice.lists.has(column, from) {
    fail error.other("{other} is in the {column.name} column of last-year.csv")
  }

  if from != to and not practice.lists.has(column, to) {
    fail error.other("{name} isn't in the {column.name} column of last-year.csv")
  }

  var events: List<Event> = [:aliased(column, from, name)]
  for page in 0..practice.books.scans.size {
    if practice.books.read_as.get((page, column)) == from {
      events.push(:renamed(page, column, to))
    }
  }

  events
}

// Returns the events that give a page its aliases, to be saved along with its reading.
pub fn follow_aliases(practice: Practice, page: PageId, reading: Reading) -> List<Event> {
  claim every event: Event {
    result.has(event)
      == (event is :renamed(renamed, column, name)
        and renamed == page
        and practice.books.aliases.get((column, reading.name(column))) == name
        and not practice.lists.has(column, reading.name(column)))
  }

  Column.all.filter_map(column => {
    other = reading.name(column)
    name = try practice.books.aliases.get((column, other))
    if practice.lists.has(column, other) { none } else { Event.renamed(page, column, name) }
  })
}

// A page whose file is gone stays in the tray, since there's nothing to read.
pub fn retry<E>(records: Books, has_file: fn(PageId) -> Bool fails E) -> List<Event> {
  // It does nothing but send back pages that have no fields, and weren't put in the tray by hand.
  claim if succeeds {
    every event in result { event is :sent_back(page) and records.is_failed_page(page) }
  }

  var events = List<Event>()
  for page in 0..records.scans.size {
    if records.may_send_back(page) and has_file(page) { events.push(:sent_back(page)) }
  }

  events
}
