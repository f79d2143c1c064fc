// How the books move a page that has been read. It's taken out, and then filed or rejected afresh.
part of books

pub fn Books.is_read(self, page: PageId) -> Bool {
  @ledger.places.get(page) is some(place) and place is not :unread
}

// Returns what a page is with these fields in place of those that it had, or none if one is
// lacking.
pub fn Fields.over(self, had: Label?) -> Label? {
  client = @client.map(spelling => Name(spelling)) else had?.form.client
  issuer = @issuer.map(spelling => Name(spelling)) else had?.form.issuer
  form_type = @form.map(spelling => Name(spelling)) else had?.form.form_type
  number = @page else had?.number
  form = FormId { client: try client, issuer: try issuer, form_type: try form_type }
  Label { form, number: try number }
}

fn Books.refile(edit self, page: PageId, fields: Fields) {
  if not @is_read(page) { fail OutOfTurn { page } }
  label = fields.over(@label(page)) else fail OutOfTurn { page }
  for given in [fields.client, fields.issuer, fields.form] {
    if given is some(spelling) { _ = @spellings.learn(spelling) }
  }

  @move(page, label)
  if fields.client is not none { _ = @read_as.swap_remove((page, :client)) }
  if fields.issuer is not none { _ = @read_as.swap_remove((page, :issuer)) }
  @mends += 1
  @last_refiled = page
}

fn Books.put_in_tray(edit self, page: PageId) {
  if not @is_read(page) { fail OutOfTurn { page } }
  @take_out(page)
  @ledger.reject(page, "put there by hand")
  _ = @read_as.swap_remove((page, :client))
  _ = @read_as.swap_remove((page, :issuer))
  @mends += 1
  @last_refiled = page
}

fn Books.rename(edit self, page: PageId, column: Column, name: Name) {
  had = @label(page) else fail OutOfTurn { page }
  label = had.with_name(column, name)
  :unreadable(reason) = copy @ledger.places[page] else return @move(page, label)
  @take_out(page)
  @ledger.reject(page, reason)
  @label_in_tray(page, label)
}

fn Books.move(edit self, page: PageId, label: Label) {
  // Taking a page out of its own slot would lose that to a duplicate.
  if @ledger.places[page].slot() == label { return }
  @take_out(page)
  @file(page, label)
}

fn Books.take_out(edit self, page: PageId) {
  label = @label(page) else return @ledger.take_out(page, [])
  edit account = @accounts[label.form.client]
  @ledger.take_out(page, account.pages)
  _ = @tray_labels.swap_remove(page)
  account.pages.retain(other => other != page)
  account.tray.retain(other => other != page)
  if @ledger.find(label) is none {
    for edit waiver in account.waivers { _ = waiver.always_filled.swap_remove(label) }
  }
}

pub fn Books.withdrawn(self, client: Name) -> List<PageId> {
  claim every page: PageId { result.has(page) == @is_withdrawn(client, page) }

  handed_as = @account(client).handed_as
  handed_as.keys().filter(page => @ledger.find(handed_as[page]) != page)
}

// Returns whether the preparer has just this file, and no reason to doubt it.
pub fn Books.has_handed_over(self, client: Name, handover: Handover) -> Bool {
  claim result == @stands_as_handed(client, handover)

  account = @account(client)
  last = account.last_handover else return false

  // A form that's moved away and back comes later in the file.
  has_same_pages = last.pages == handover.pages or Set.of(last.pages) == Set.of(handover.pages)
  last.preparer == handover.preparer
    and has_same_pages
    and @withdrawn(client).is_empty()
    and not account.told.lines.any(line => line.remark is :withdrawn(_))
}

// The terms of the claims.

pub spec fn Books.is_withdrawn(self, client: Name, page: PageId) -> Bool {
  @account(client).handed_as.get(page) is some(label)
    and @ledger.places.get(page) != :in_form(label)
}

pub spec fn Books.stands_as_handed(self, client: Name, handover: Handover) -> Bool {
  @account(client).last_handover is some(last)
    and last.preparer == handover.preparer
    and (every page: PageId {
      last.pages.has(page) == handover.pages.has(page) and not @is_withdrawn(client, page)
    })
    and every line in @account(client).told.lines { line.remark is not :withdrawn(_) }
}

spec fn moved_by(event: Event) -> PageId? {
  if event is :refiled(page, _) | :put_in_tray(page) | :renamed(page, _, _) { page } else { none }
}

// The reader's name for a page, as far as aliases go, after an event.
spec fn name_read(event: Event, page: PageId, column: Column, before: Name?) -> Name? {
  match event {
    :identified(judged, reading) | :labeled(judged, reading) if judged == page => if column
        is :client {
      Name(reading.client)
    } else {
      Name(reading.issuer)
    }
    :refiled(moved, fields) if moved == page => {
      is_set = if column is :client { fields.client is not none } else { fields.issuer is not none }
      if is_set { none } else { before }
    }
    :put_in_tray(moved) if moved == page => none
    else => before
  }
}

// The page is in that slot, or is a duplicate just if another page had it.
spec fn Books.has_filed(self, before: Ledger, page: PageId, label: Label) -> Bool {
  is_taken = before.form_pages.get(label) is some(holder) and holder != page
  @ledger.places.get(page) is some(place)
    and place == if is_taken { :duplicate(label) } else { :in_form(label) }
}

// The page was the earliest-scanned duplicate for the slot that `moved` had, and now has that slot.
spec fn Books.fills_in(self, before: Ledger, moved: PageId, page: PageId) -> Bool {
  @ledger.places.get(page) == ledger.place_without(before.places, moved, page)
}

// The client has the same waivers, and each has lost just the slots that are empty now.
spec fn Books.keeps_waivers(self, before: [Waiver], client: Name) -> Bool {
  now = @account(client).waivers
  now.size == before.size and every at, waiver in before {
    now[at].need == waiver.need and every label: Label {
      now[at].always_filled.has(label) == waiver.always_filled.has(label)
        or (waiver.always_filled.has(label) and not @ledger.form_pages.has(label))
    }
  }
}
