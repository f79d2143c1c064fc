// Decides whether a person's correction of a reading is allowed, and which events make it.
import error
import ./books { Event, Fields }
import ./catalog
import ./ledger { PageId }
import ./practice { Practice }

pub fn refile(practice: Practice, page: PageId, fields: Fields) -> Event {
  // It never files a page that forms.csv lacks, or gives one to a stranger. Nothing else is
  // refused.
  claim succeeds
    == (fields.over(practice.books.label(page)) is some(label)
      and catalog.has_page(practice.lists.types, label.form.form_type, label.number)
      and (fields.client is none or practice.lists.clients.has(label.form.client)))
  claim if succeeds { result == :refiled(page, fields) }

  label = fields.over(practice.books.label(page))
    else fail error.other("that page has no fields, so give --client, --issuer, --form and --page")
  if fields.client is some(client) { _ = practice.find_client(client) }
  if not catalog.has_page(practice.lists.types, label.form.form_type, label.number) {
    form = fields.form else practice.spell(label.form.form_type)
    fail error.other("forms.csv has no page {label.number} of {form}")
  }

  :refiled(page, fields)
}
