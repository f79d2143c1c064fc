// A small practice, for the other tests.
import ./books { Books, Reading, Scan }
import ./catalog { Catalog }
import ./ledger { FormId, Label, Ledger, PageId }
import ./names { Name, Spellings }

pub const forms_csv = """
  form,pages,corrects,implies
  W-2,1,,
  W-2c,1,W-2,
  K-1,2,,
  K-1 amended,2,K-1,
  K-1 final,2,K-1 amended,
  1099-SA,1,,5498-SA
  5498-SA,1,,
  1098,1,,Tax bill from anyone
  Tax bill,2,,
  """

pub fn types() -> Catalog {
  var spellings = Spellings()
  catalog.parse(forms_csv, edit spellings)
}

// Returns a ledger in which these pages of Ann's have been read, each an issuer, a type and a
// number.
pub fn anns_pages(readings: [(Str, Str, Int)]) -> Ledger {
  var pages = Ledger()
  for (issuer, form_type, number) in readings {
    form = FormId { client: Name("Ann"), issuer: Name(issuer), form_type: Name(form_type) }
    page = pages.add_page()
    pages.file(page, Label { form, number })
  }

  pages
}

pub fn a_scan() -> Scan {
  Scan { source: "a", scanned_at: Moment.epoch(), taken_at: Moment.epoch() }
}

pub fn add_unread_page(edit records: Books) -> PageId {
  records.apply(:scanned(a_scan()))
  records.scans.size - 1
}

pub fn add_read_page(edit records: Books, client: Str, issuer: Str, form: Str, number: Int) {
  page = add_unread_page(edit records)
  records.apply(:identified(page, Reading { client, issuer, form, page: number }))
}
