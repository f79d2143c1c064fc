// What a cover says about a file besides its forms: what was waived, what's withdrawn, and the
// client's paper that isn't handed over.
import ./checklist { Checklist, Need }
import ./ledger { PageId }
import ./names { Name }
import ./practice { Practice }

pub type Remark =
  | waived(Need)
  | held(PageId)  // It's in some edition of a waived form.
  // What looks like a second scan may be a second form, which only a person can tell.
  | duplicate(PageId)
  | in_tray(PageId)
  | withdrawn(PageId)  // It has left the slot that it was last handed over in.
  // Only a notice has one of these, for a preparer who won't get the next cover.
  | complete(goes_to: Name)
  | reassigned(goes_to: Name)

pub fn Remark.goes_to(self) -> Name? {
  if self is :complete(preparer) | :reassigned(preparer) { preparer } else { none }
}

// Returns the remarks that the file's cover would have now, whether or not the file is complete.
pub fn on_file(practice: Practice, checked: Checklist) -> List<Remark> {
  claim every need: Need { result.has(:waived(need)) == checked.excused.has(need) }
  claim every page: PageId {
    result.has(:held(page))
      == (practice.books.ledger.places.get(page) is some(:in_form(label))
        and label.form.client == checked.client
        and practice.lists.types.get(label.form.form_type) is some(form_type)
        and checked.excused.has(Need { original: form_type.original, issuer: label.form.issuer }))
  }

  claim every page: PageId {
    result.has(:duplicate(page))
      == (practice.books.ledger.places.get(page) is some(:duplicate(label))
        and label.form.client == checked.client)
  }

  claim every page: PageId {
    result.has(:in_tray(page))
      == (practice.books.tray_labels.get(page) is some(label)
        and label.form.client == checked.client
        and not practice.books.ledger.form_pages.has(label))
  }

  claim every page: PageId {
    result.has(:withdrawn(page)) == practice.books.is_withdrawn(checked.client, page)
  }

  pages = practice.books.account(checked.client).pages
  practice.books.withdrawn(checked.client).map(page => Remark.withdrawn(page))
    + checked.excused.map(need => Remark.waived(need))
    + pages.filter_map(page => on_page(practice, checked, page))
    + practice.books.in_tray(checked.client).map(page => Remark.in_tray(page))
}

fn on_page(practice: Practice, checked: Checklist, page: PageId) -> Remark? {
  match practice.books.ledger.places[page] {
    :in_form(label) => {
      original = practice.lists.types[label.form.form_type].original
      if checked.excused.has(Need { original, issuer: label.form.issuer }) {
        :held(page)
      } else {
        none
      }
    }
    :duplicate(_) => :duplicate(page)
    :unread | :unreadable(_) => none
  }
}
