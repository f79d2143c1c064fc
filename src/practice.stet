// Reads the books in the light of the lists, to say how each client's file stands.
import error
import ./books { Books, Event, Handover }
import ./catalog { Mistake }
import ./checklist { Checklist, CompleteFile }
import ./letters
import ./lists { Lists }
import ./names { Name }
import ./waivers

pub data Practice { lists: read Lists, books: read Books }

pub type Standing = incomplete(Checklist) | due(CompleteFile, Handover) | handed_over(Handover)

// Fails unless the catalog has a slot for every page that's in a form. Other methods rely on that.
pub fn Practice.check_catalog(self) {
  for label, _ in @books.ledger.form_pages {
    if not catalog.has_page(@lists.types, label.form.form_type, label.number) {
      page = "page {label.number} of {@spell(label.form.form_type)}"
      fail Mistake { message: "{lists.forms_file}: it has no {page}, but one has been filed" }
    }
  }
}

pub fn Practice.spell(self, name: Name) -> Text {
  @lists.spellings.get(name) else @books.spellings.get(name) else name.key
}

pub fn Practice.find_client(self, spelling: Str) -> Name {
  client = Name(spelling)
  if not @lists.clients.has(client) {
    fail error.other("{spelling} isn't a client in last-year.csv")
  }

  client
}

// The methods below take a client who is on last year's list.

pub fn Practice.preparer(self, client: Name) -> Name {
  @books.awaited_by.get(client) else @lists.clients[client].preparer
}

pub fn Practice.checklist(self, client: Name) -> Checklist {
  listed = @lists.clients[client].listed
  waived = waivers.in_force(@books.ledger, @lists.types, client, @books.account(client).waivers)
  checklist.check_file(@books.ledger, @lists.types, client, listed, waived)
}

pub fn Practice.standing(self, client: Name) -> Standing {
  checked = @checklist(client)
  file = checked.complete() else return :incomplete(checked)
  pages = file.forms().flat_map(form => form.pages.filter_map(slot => slot))
  handover = Handover { preparer: @preparer(client), pages }
  if @books.account(client).last_handover == handover {
    :handed_over(handover)
  } else {
    :due(file, handover)
  }
}

// Returns whether anything is missing that the client hasn't been asked for.
pub fn Practice.has_new_gap(self, checked: Checklist) -> Bool {
  requested = @books.account(checked.client).requested
  letters.items(@lists.types, checked).any(item => not item.is_among(requested))
}

pub fn Practice.pages_missing(self, checked: Checklist) -> Int {
  letters.items(@lists.types, checked).sum(item => item.page_count(@lists.types))
}

// Returns the events that waive one missing form. The issuer is needed only to choose among
// several.
pub fn Practice.waive(self, client: Name, form: Str, issuer: Name?) -> List<Event> {
  form_type = @lists.types.get(Name(form)) else fail error.other("{form} isn't in forms.csv")
  checked = @checklist(client)
  of_type =
    letters.items(@lists.types, checked).filter(item => item.need.original == form_type.original)
  chosen = of_type.filter(item => issuer is none or item.issuer() == issuer)
  if chosen.is_empty() { fail error.other("no such form is missing from that file") }
  if chosen.size > 1 {
    fail error.other("several of those are missing, so name the issuer too")
  }

  if of_type.size > 1 { return [:waived(client, chosen[0].need)] }

  // The last item of its type also stands for any need that it covers.
  checked.missing
    .filter(need => need.original == form_type.original)
    .map(need => Event.waived(client, need))
}
