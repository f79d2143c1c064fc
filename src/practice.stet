// Reads the books in the light of the lists, to say how each client's file stands.
import error
import ./books { Books, Event, Gap, Handover }
import ./catalog { Mistake }
import ./checklist { Checklist, CompleteFile, Need }
import ./lists { Lists }
import ./names { Name }
import ./waivers

pub data Practice { lists: read Lists, books: read Books }

pub type Standing = incomplete(Checklist) | due(CompleteFile, Handover) | handed_over(Handover)

// Fails unless the catalog has a slot for every page that's in a form. Other methods rely on that.
pub fn Practice.check_catalog(self) {
  for label, _ in @books.ledger.form_pages {
    if not catalog.has_page(@lists.types, label.form.form_type, label.number) {
      page = "page {label.number} of {@spell(label.form.form_type)}"
      fail Mistake { message: "{lists.forms_file}: it has no {page}, but one has been filed" }
    }
  }
}

pub fn Practice.spell(self, name: Name) -> Text {
  @lists.spellings.get(name) else @books.spellings.get(name) else name.key
}

pub fn Practice.find_client(self, spelling: Str) -> Name {
  client = Name(spelling)
  if not @lists.clients.has(client) {
    fail error.other("{spelling} isn't a client in last-year.csv")
  }

  client
}

// The methods below take a client who is on last year's list.

pub fn Practice.preparer(self, client: Name) -> Name {
  @books.awaited_by.get(client) else @lists.clients[client].preparer
}

pub fn Practice.checklist(self, client: Name) -> Checklist {
  listed = @lists.clients[client].listed
  waived = waivers.in_force(@books.ledger, @lists.types, client, @books.account(client).waivers)
  checklist.check_file(@books.ledger, @lists.types, client, listed, waived)
}

pub fn Practice.standing(self, client: Name) -> Standing {
  checked = @checklist(client)
  file = checked.complete() else return :incomplete(checked)
  pages = file.forms().flat_map(form => form.pages.filter_map(slot => slot))
  handover = Handover { preparer: @preparer(client), pages }
  if @books.account(client).last_handover == handover {
    :handed_over(handover)
  } else {
    :due(file, handover)
  }
}

// Returns what's missing, as a person would list it. A form that may come from anyone isn't listed
// beside the same form from a named issuer, since that one would meet both needs.
pub fn Practice.gaps(self, checked: Checklist) -> List<Gap> {
  var gaps = List<Gap>()
  for need in checked.missing {
    is_covered = need.issuer is none
      and checked.missing.any(other => other != need and other.original == need.original)
    if is_covered { continue }
    begun = checked.forms.first_where(form => need.is_for(@lists.types, form.id))
    gaps.push(Gap { need, begun: begun?.id.form_type })
  }

  gaps
}

// Returns whether anything is missing that the client hasn't been asked for.
pub fn Practice.has_new_gap(self, checked: Checklist) -> Bool {
  requested = @books.account(checked.client).requested
  @gaps(checked).any(gap => not requested.has(gap))
}

pub fn Practice.pages_missing(self, checked: Checklist) -> Int {
  @gaps(checked).sum(gap => {
    begun = checked.forms.first_where(form => gap.need.is_for(@lists.types, form.id))
    if begun is some(form) {
      form.missing_numbers().size
    } else {
      @lists.types[gap.need.original].pages
    }
  })
}

// Returns the events that waive one missing form. The issuer is needed only to choose among
// several.
pub fn Practice.waive(self, client: Name, form: Str, issuer: Name?) -> List<Event> {
  form_type = @lists.types.get(Name(form)) else fail error.other("{form} isn't in forms.csv")
  checked = @checklist(client)
  of_type = @gaps(checked).filter(gap => gap.need.original == form_type.original)
  chosen = of_type.filter(gap => issuer is none or gap.need.issuer == issuer)
  if chosen.is_empty() { fail error.other("no such form is missing from that file") }
  if chosen.size > 1 {
    fail error.other("several of those are missing, so name the issuer too")
  }

  if of_type.size > 1 { return [:waived(client, chosen[0].need)] }

  // The last gap of its type also stands for any need that it covers.
  checked.missing
    .filter(need => need.original == form_type.original)
    .map(need => Event.waived(client, need))
}
