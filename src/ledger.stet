// Where every scanned page is. A page is unread at first, and then is always in one place.
import ./names { Name }

// Pages are numbered from 0, in the order that they're taken from the scanners.
pub type PageId = Size

// One edition of a client's form. Each edition has its own type, such as W-2 or W-2c.
pub data FormId { client: Name, issuer: Name, form_type: Name }

// What a reader says that a page is.
pub data Label { form: FormId, number: Int }

// The names in a label that can have an alias. Each is a column of last-year.csv.
pub type Column = client | issuer

pub fn Label.with_name(self, column: Column, name: Name) -> Label {
  match column {
    :client => Label { ..self, form: FormId { ..@form, client: name } }
    :issuer => Label { ..self, form: FormId { ..@form, issuer: name } }
  }
}

pub type Place = unread | in_form(Label) | duplicate(Label) | unreadable(Cause)

// Why a page is in the tray: a person put it there, or the worker rejected it.
pub type Cause = by_hand | rejected(reason: Text)

// Returns the slot that a page fills, or is a duplicate for.
pub fn Place.slot(self) -> Label? {
  if self is :in_form(label) | :duplicate(label) { label } else { none }
}

pub type Ledger {
  pub readonly places: List<Place> = [],
  pub readonly form_pages: Map<Label, PageId> = Map(),
  begun: Map<Name, List<FormId>> = Map(),  // The forms that each client has any page of.
}
  // A form holds a page exactly when that's the page's place, so no page is in two places.
  claim every label, page in @form_pages {
    page < @places.size and @places[page] == :in_form(label)
  }
  claim every page, place in @places {
    if place is :in_form(label) { @form_pages.get(label) == page }
  }

  // A duplicate always has a twin that's in a form.
  claim every place in @places {
    if place is :duplicate(label) { @form_pages.has(label) }
  }

  // A client's begun forms are just those that have a page.
  claim every label, _ in @form_pages {
    @begun.get(label.form.client) is some(forms) and forms.has(label.form)
  }
  claim every client, forms in @begun {
    every form in forms {
      form.client == client and any label, _ in @form_pages { label.form == form }
    }
  }

pub fn Ledger.new() -> Ledger { Ledger {} }

pub fn Ledger.is_unread(self, page: PageId) -> Bool { @places.get(page) is some(:unread) }

pub fn Ledger.find(self, label: Label) -> PageId? { @form_pages.get(label) }

pub fn Ledger.add_page(edit self) -> PageId {
  claim @places == old @places + [:unread] and result == old @places.size

  @places.push(:unread)
  @places.size - 1
}

// Puts a page in its form, or on the duplicate list if the form has that page already.
pub fn Ledger.file(edit self, page: PageId, label: Label) {
  require @is_unread(page)
  claim @places.size == old @places.size
  claim every other in 0..@places.size { other == page or @places[other] == (old @places)[other] }
  claim @places[page]
    == if old @form_pages.has(label) { :duplicate(label) } else { :in_form(label) }

  if @form_pages.has(label) {
    @places[page] = :duplicate(label)
  } else {
    @places[page] = :in_form(label)
    @form_pages[label] = page
    @begun.get_or_insert(label.form.client, []).push_unique(label.form)
  }
}

pub fn Ledger.put_in_tray(edit self, page: PageId, cause: Cause) {
  require @is_unread(page)
  claim @places.size == old @places.size
  claim every other in 0..@places.size { other == page or @places[other] == (old @places)[other] }
  claim @places[page] == :unreadable(cause)

  @places[page] = :unreadable(cause)
}

// Makes a page unread again, so that it can be filed or rejected afresh. `own` has the pages of its
// client, which saves a search of everyone's.
pub fn Ledger.take_out(edit self, page: PageId, own: [PageId]) {
  require page < @places.size
  proved require every other in own { other < @places.size }
  proved require every other, place in @places {
    if place.slot() is some(label) and label.form.client == @places[page].slot()?.form.client {
      own.has(other)
    }
  }

  claim @places.size == old @places.size and @places[page] is :unread
  claim every other in 0..@places.size {
    other == page or @places[other] == place_without(old @places, page, other)
  }

  claim every label: Label {
    if (old @places)[page] == :in_form(label) {
      @form_pages.has(label) == (old @places).has(:duplicate(label))
    } else {
      @form_pages.get(label) == (old @form_pages).get(label)
    }
  }

  :in_form(label) = replace(edit @places[page], :unread) else return
  if own.filter(other => @places[other] == :duplicate(label)).min() is some(heir) {
    @places[heir] = :in_form(label)
    @form_pages[label] = heir
    return
  }

  _ = @form_pages.swap_remove(label)
  if not own.any(other => @places[other] is :in_form(kept) and kept.form == label.form) {
    @begun[label.form.client].retain(form => form != label.form)
  }
}

// Where another page is once `gone` has left. Only the earliest duplicate of its slot moves.
pub spec fn place_without(places: [Place], gone: PageId, page: PageId) -> Place {
  place = places.get(page) else return :unread
  if place is :duplicate(label)
      and places.get(gone) == :in_form(label)
      and every earlier in 0..page { places[earlier] != place } {
    :in_form(label)
  } else {
    place
  }
}

// Returns the client's forms, whole or not, in the order that they were begun.
pub fn Ledger.forms_of(self, client: Name) -> List<FormId> {
  claim every label, _ in @form_pages {
    if label.form.client == client { result.has(label.form) }
  }

  claim every form in result {
    form.client == client and any label, _ in @form_pages { label.form == form }
  }

  copy @begun.get(client) else []
}
