// What the books keep for each client: their waivers, and what has gone out to them or their
// preparer.
part of books

// A remark, with the fields that it shows of its page. Once those change, it's another line.
pub data Line { remark: Remark, label: Label? }

// What a preparer has heard of a file, from the cover of its last handover and the notices since.
// `goes_to` is who they last heard is getting it.
pub data Told { lines: Set<Line> = Set(), gaps: List<Gap> = [], goes_to: Name? = none }

// What has happened to one client.
pub data Account {
  pages: List<PageId> = [],  // In forms or duplicates.
  tray: List<PageId> = [],   // The rejected pages that name this client.
  waivers: List<Waiver> = [],
  last_handover: Handover? = none,
  handed_as: Map<PageId, Label> = Map(),  // The slot that each page of that handover had then.
  told: Told = Told {},
  asked: List<Ask> = [],  // The lines of every letter so far.
}

const new_account = Account {}

pub fn Books.account(self, client: Name) -> read Account { @accounts.get(client) else new_account }

pub fn Books.line(self, remark: Remark) -> Line {
  match remark {
    :held(page) | :duplicate(page) | :in_tray(page) => Line { remark, label: @label(page) }
    :waived(_) | :withdrawn(_) | :complete(_) | :reassigned(_) => Line { remark, label: none }
  }
}

pub fn Books.has_told(self, client: Name, remark: Remark) -> Bool {
  @account(client).told.lines.has(@line(remark))
}

pub fn Books.withdrawn(self, client: Name) -> List<PageId> {
  claim every page: PageId { result.has(page) == @is_withdrawn(client, page) }

  handed_as = @account(client).handed_as
  handed_as.keys().filter(page => @ledger.find(handed_as[page]) != page)
}

// Returns whether the preparer has just this file, and no reason to doubt it.
pub fn Books.has_handed_over(self, client: Name, handover: Handover) -> Bool {
  claim result == @stands_as_handed(client, handover)

  account = @account(client)
  last = account.last_handover else return false

  // A form that's moved away and back comes later in the file.
  has_same_pages = last.pages == handover.pages or Set.of(last.pages) == Set.of(handover.pages)
  last.preparer == handover.preparer
    and has_same_pages
    and @withdrawn(client).is_empty()
    and not account.told.lines.any(
      line => line.remark is :withdrawn(_) | :complete(_) | :reassigned(_)
    )
}

fn Books.note_waiver(edit self, client: Name, need: Need) {
  waiver = Waiver { need, always_filled: @filled_slots(client) }
  @accounts.get_or_insert(client, Account {}).waivers.push(waiver)
}

fn Books.filled_slots(self, client: Name) -> Set<Label> {
  claim every label: Label {
    result.has(label) == (label.form.client == client and @ledger.form_pages.has(label))
  }

  Set.of(@account(client).pages.filter_map(page => @ledger.places[page].slot()))
}

fn Books.note_handover(edit self, client: Name, handover: Handover) {
  handed_as = @labels_of(handover.pages)
  edit account = @accounts.get_or_insert(client, Account {})
  (account.last_handover, account.handed_as, account.told) = (handover, handed_as, Told {})
}

fn Books.labels_of(self, pages: [PageId]) -> Map<PageId, Label> {
  claim every page: PageId {
    result.get(page) == if pages.has(page) { @label(page) } else { none }
  }

  var labels = Map<PageId, Label>()
  for page in pages {
    if @label(page) is some(label) { labels[page] = label }
  }

  labels
}

fn Books.note_cover(edit self, client: Name, listed: [Remark]) {
  lasting = listed.filter(remark => remark is not :withdrawn(_))
  told = Told { lines: Set.of(lasting.map(remark => @line(remark))) }
  @accounts.get_or_insert(client, Account {}).told = told
}

fn Books.note_notice(edit self, client: Name, gaps: [Gap], listed: [Remark]) {
  lines = listed.map(remark => @line(remark))
  edit told = @accounts.get_or_insert(client, Account {}).told

  // Once a form is known to be waived or no longer missing, it's news if it reopens the file.
  if listed.any(remark => remark is :complete(_)) { told.gaps.clear() }
  told.gaps.retain(gap => not listed.has(:waived(gap.need)))
  told.gaps.extend(gaps)
  told.goes_to = listed.filter_map(remark => remark.goes_to()).last() else told.goes_to
  told.lines.extend(lines)
}

fn Books.note_letter(edit self, client: Name, asks: [Ask]) {
  @accounts.get_or_insert(client, Account {}).asked.extend(asks)
}

// The terms of the claims.

pub spec fn Books.is_withdrawn(self, client: Name, page: PageId) -> Bool {
  @account(client).handed_as.get(page) is some(label)
    and @ledger.places.get(page) != :in_form(label)
}

pub spec fn Books.stands_as_handed(self, client: Name, handover: Handover) -> Bool {
  @account(client).last_handover is some(last)
    and last.preparer == handover.preparer
    and (every page: PageId {
      last.pages.has(page) == handover.pages.has(page) and not @is_withdrawn(client, page)
    })
    and every line in @account(client).told.lines {
      line.remark is not (:withdrawn(_) | :complete(_) | :reassigned(_))
    }
}
