// Reads the books in the light of the lists, to say how each client's file stands.
part promises

import error
import ./assembly
import ./books { Books, Event, Handover }
import ./catalog { Mistake }
import ./checklist { Checklist, CompleteFile, Need }
import ./ledger { FormId, Label, Ledger, PageId }
import ./letters
import ./lists { Lists }
import ./names { Name }
import ./owed { Item }
import ./remarks { Remark }
import ./waivers

pub data Practice { lists: read Lists, books: read Books }

pub type Standing =
  | incomplete(Checklist)
  | due(CompleteFile, Handover)
  | handed_over(CompleteFile, Handover)

// Fails unless the catalog has a slot for every page that's in a form. Other methods rely on that.
pub fn Practice.check_catalog(self) {
  claim succeeds == @has_slots()

  for label, _ in @books.ledger.form_pages {
    if not catalog.has_page(@lists.types, label.form.form_type, label.number) {
      page = "page {label.number} of {@spell(label.form.form_type)}"
      fail Mistake { message: "{lists.forms_file}: it has no {page}, but one has been filed" }
    }
  }
}

pub fn Practice.spell(self, name: Name) -> Text {
  @lists.spellings.get(name) else @books.spellings.get(name) else name.key
}

pub fn Practice.find_client(self, spelling: Str) -> Name {
  client = Name(spelling)
  if not @lists.clients.has(client) {
    fail error.other("{spelling} isn't a client in last-year.csv")
  }

  client
}

// The methods below take a client who is on last year's list.

pub fn Practice.preparer(self, client: Name) -> Name {
  @books.awaited_by.get(client) else @lists.clients[client].preparer
}

pub fn Practice.checklist(self, client: Name) -> Checklist {
  claim result.client == client
    and result.forms == assembly.latest_forms(@books.ledger, @lists.types, client)
  claim every need: Need { result.missing.has(need) == @is_missing(client, need) }
  claim every need: Need {
    result.excused.has(need) == (@is_absent(client, need) and @is_waived(client, need))
  }

  listed = @lists.clients[client].listed
  waived = waivers.in_force(@books.ledger, @lists.types, client, @books.account(client).waivers)
  checklist.check_file(@books.ledger, @lists.types, client, listed, waived)
}

pub fn Practice.standing(self, client: Name) -> Standing {
  // A file goes out only when nothing is missing, and is held back for no other reason.
  claim (result is :incomplete(_)) == any need: Need { @is_missing(client, need) }
  claim if result is :incomplete(checked) { checked == @checklist(client) }
  claim if result is :due(file, handover) | :handed_over(file, handover) {
    file.checklist == @checklist(client) and handover.pages == file.pages()
  }

  // It has the pages of the client's whole, uncorrected forms, and no others.
  claim if result is :due(_, handover) | :handed_over(_, handover) {
    every page in handover.pages { @belongs_in_file(client, page) }
  }

  claim if result is :due(_, handover) | :handed_over(_, handover) and @has_slots() {
    every page: PageId {
      if @belongs_in_file(client, page) { handover.pages.has(page) }
    }
  }

  // It goes to whoever last waited for it, or else to last year's preparer. It goes out again
  // exactly when that or its pages have changed, a page is withdrawn or was said to be, it was said
  // to go to another, or a form was said to be missing and no notice of its waiver is coming.
  claim if result is :due(_, handover) | :handed_over(_, handover) {
    handover.preparer == (@books.awaited_by.get(client) else @lists.clients[client].preparer)
      and (result is :due(_, _))
        == (not @books.stands_as_handed(client, handover) or @has_unanswered_gap(client))
  }

  checked = @checklist(client)
  file = checked.complete() else return :incomplete(checked)
  prove every form in file.forms() {
    form.id.client == client
      and assembly.is_ready(@books.ledger, @lists.types, form.id)
      and assembly.is_assembled(@books.ledger, @lists.types, form)
      and assembly.has_its_pages(@books.ledger, form)
  }

  prove every id in @books.ledger.forms_of(client) {
    if assembly.is_ready(@books.ledger, @lists.types, id) {
      any form in file.forms() { form.id == id }
    }
  }

  prove if @has_slots() {
    every label, page in @books.ledger.form_pages {
      if label.form.client == client
          and assembly.is_ready(@books.ledger, @lists.types, label.form) {
        any form in file.forms() { form.id == label.form and form.pages.has(page) }
      }
    }
  }

  handover = Handover { preparer: @preparer(client), pages: file.pages() }
  if @books.has_handed_over(client, handover) and @waivers_answer_gaps(file.checklist) {
    :handed_over(file, handover)
  } else {
    :due(file, handover)
  }
}

// Returns whether each form that the preparer last heard was missing has a waiver that's news.
fn Practice.waivers_answer_gaps(self, checked: Checklist) -> Bool {
  @books.account(checked.client).told.gaps.all(
    gap => checked.excused.has(gap.need) and not @books.has_told(checked.client, :waived(gap.need))
  )
}

pub fn Practice.pages_missing(self, checked: Checklist) -> Int {
  owed.items(@lists.types, checked).sum(item => item.missing_numbers(@lists.types).size)
}

// Returns the events that waive one missing form. The issuer is needed only to choose among
// several.
pub fn Practice.waive(self, client: Name, form: Str, issuer: Name?) -> List<Event> {
  // It reaches only this client, this type of form, and one issuer.
  claim if succeeds {
    not result.is_empty() and every event in result {
      event is :waived(named, need)
        and named == client
        and @is_missing(client, need)
        and need.original == @lists.types[Name(form)].original
        and (issuer is none or @is_owed_by(client, need, issuer))
    }
  }

  claim if succeeds {
    every first in result {
      every second in result {
        if first is :waived(_, one) and second is :waived(_, other) {
          one == other or one.issuer is none or other.issuer is none
        }
      }
    }
  }

  form_type = @lists.types.get(Name(form)) else fail error.other("{form} isn't in forms.csv")
  checked = @checklist(client)
  of_type =
    owed.items(@lists.types, checked).filter(item => item.need.original == form_type.original)
  chosen = of_type.filter(item => issuer is none or item.issuer() == issuer)
  if chosen.is_empty() { fail error.other("no such form is missing from that file") }
  if chosen.size > 1 {
    fail error.other("several of those are missing, so name the issuer too")
  }

  // The chosen item may cover a need for anyone's form, which is waived only if it's named too.
  needs = checked.missing.filter(
    need => need.original == form_type.original
      and (issuer is none or owed.item_for(@lists.types, checked.forms, need).issuer() == issuer)
  )
  prove needs.has(chosen[0].need)
  prove every need in needs {
    @is_missing(client, need) and need.original == form_type.original
  }

  prove every begun in checked.forms { @books.ledger.forms_of(client).has(begun.id) }
  prove every need in needs { issuer is none or @is_owed_by(client, need, issuer) }
  prove every need in needs {
    need.issuer is none or chosen.has(owed.item_for(@lists.types, checked.forms, need))
  }

  prove every need in needs { need.issuer is none or need == chosen[0].need }
  needs.map(need => Event.waived(client, need))
}

// The terms of the claims.

spec fn Practice.has_slots(self) -> Bool {
  every label, _ in @books.ledger.form_pages {
    @lists.types.get(label.form.form_type) is some(form_type)
      and 1 <= label.number <= form_type.pages
  }
}

spec fn Practice.is_missing(self, client: Name, need: Need) -> Bool {
  @is_absent(client, need) and not @is_waived(client, need)
}

spec fn Practice.is_absent(self, client: Name, need: Need) -> Bool {
  @lists.clients.get(client) is some(row)
    and checklist.is_expected(@lists.types, row.listed, @books.ledger.forms_of(client), need)
    and not checklist.is_met(@books.ledger, @lists.types, client, need)
}

// A form that may come from anyone is an issuer's only once the client has brought part of theirs.
spec fn Practice.is_owed_by(self, client: Name, need: Need, issuer: Name?) -> Bool {
  if need.issuer is not none { return need.issuer == issuer }
  any id in @books.ledger.forms_of(client) {
    id.issuer == issuer and checklist.would_meet(@lists.types, id, need)
  }
}

spec fn Practice.is_waived(self, client: Name, need: Need) -> Bool {
  @books.accounts.get(client) is some(account)
    and waivers.is_waived(@books.ledger, @lists.types, client, account.waivers, need)
}

spec fn Practice.has_unanswered_gap(self, client: Name) -> Bool {
  any gap in @books.account(client).told.gaps {
    not (@is_absent(client, gap.need) and @is_waived(client, gap.need))
      or @books.has_told(client, :waived(gap.need))
  }
}

spec fn Practice.belongs_in_file(self, client: Name, page: PageId) -> Bool {
  @books.ledger.places.get(page) is some(:in_form(label))
    and label.form.client == client
    and assembly.is_ready(@books.ledger, @lists.types, label.form)
}
