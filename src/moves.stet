// How the books move a page that has been read. It's taken out, and then filed or rejected afresh,
// or left for the reader.
part of books

pub fn Books.is_read(self, page: PageId) -> Bool {
  @ledger.places.get(page) is some(place) and place is not :unread
}

// Returns whether a page is in the tray only for want of a usable answer.
pub fn Books.may_send_back(self, page: PageId) -> Bool {
  claim result == @is_failed_page(page)

  @ledger.places.get(page) is some(:unreadable(:rejected(_))) and not @tray_labels.has(page)
}

// Returns the pages whose files may not have followed them yet.
pub fn Books.lately_moved(self) -> List<PageId> {
  var pages = @sent_back.filter(page => @ledger.is_unread(page))
  if @last_refiled is some(page) { pages.push(page) }
  pages
}

// Returns what a page is with these fields in place of those that it had, or none if one is
// lacking.
pub fn Fields.over(self, had: Label?) -> Label? {
  client = @client.map(spelling => Name(spelling)) else had?.form.client
  issuer = @issuer.map(spelling => Name(spelling)) else had?.form.issuer
  form_type = @form.map(spelling => Name(spelling)) else had?.form.form_type
  number = @page else had?.number
  form = FormId { client: try client, issuer: try issuer, form_type: try form_type }
  Label { form, number: try number }
}

fn Fields.teach(self, edit spellings: Spellings) {
  for given in [@client, @issuer, @form] {
    if given is some(spelling) { _ = spellings.learn(spelling) }
  }
}

fn Books.refile(edit self, page: PageId, fields: Fields) {
  if not @is_read(page) { fail OutOfTurn { page } }
  label = fields.over(@label(page)) else fail OutOfTurn { page }
  fields.teach(edit @spellings)
  @move(page, label)
  if fields.client is not none { _ = @read_as.swap_remove((page, :client)) }
  if fields.issuer is not none { _ = @read_as.swap_remove((page, :issuer)) }
  @move_count += 1
  @last_refiled = page
}

fn Books.put_in_tray(edit self, page: PageId) {
  if not @is_read(page) { fail OutOfTurn { page } }
  @take_out(page)
  @ledger.put_in_tray(page, :by_hand)
  _ = @read_as.swap_remove((page, :client))
  _ = @read_as.swap_remove((page, :issuer))
  @move_count += 1
  @last_refiled = page
}

fn Books.send_back(edit self, page: PageId) {
  if not @may_send_back(page) { fail OutOfTurn { page } }
  @ledger.take_out(page, [])
  @sent_back.push(page)
  @move_count += 1
}

// The pages that it reaches are renamed by events of their own.
fn Books.add_alias(edit self, column: Column, other: Name, name: Spelling) {
  @aliases[(column, other)] = @spellings.learn(name)
  @move_count += 1
}

fn Books.rename(edit self, page: PageId, column: Column, name: Name) {
  had = @label(page) else fail OutOfTurn { page }
  label = had.with_name(column, name)
  :unreadable(cause) = copy @ledger.places[page] else return @move(page, label)
  @take_out(page)
  @ledger.put_in_tray(page, cause)
  @label_in_tray(page, label)
}

fn Books.move(edit self, page: PageId, label: Label) {
  claim @has_filed(old @ledger, page, label)
  claim every client: Name { @keeps_deliveries(old self, client) }
  claim every client: Name { @keeps_waivers(old self, client) }

  // Taking a page out of its own slot would lose that to a duplicate.
  if @ledger.places[page].slot() == label { return }
  @take_out(page)
  @file(page, label)
}

fn Books.take_out(edit self, page: PageId) {
  require page < @ledger.places.size
  claim every client: Name { @keeps_deliveries(old self, client) }
  claim every client: Name { @keeps_waivers(old self, client) }

  label = @label(page) else return @ledger.take_out(page, [])
  had_slot = @ledger.places[page] is :in_form(_)
  edit account = @accounts[label.form.client]
  @ledger.take_out(page, account.pages)
  _ = @tray_labels.swap_remove(page)
  account.pages.retain(other => other != page)
  account.tray.retain(other => other != page)
  if had_slot and @ledger.find(label) is none { note_vacancy(edit account.waivers, label) }
}

fn note_vacancy(edit given: List<Waiver>, slot: Label) {
  claim given.size == old given.size
  claim every at, waiver in old given {
    given[at].need == waiver.need and every label: Label {
      given[at].always_filled.has(label) == (waiver.always_filled.has(label) and label != slot)
    }
  }

  for edit waiver in given { _ = waiver.always_filled.swap_remove(slot) }
}

// The terms of the claims.

pub spec fn Books.is_failed_page(self, page: PageId) -> Bool {
  @ledger.places.get(page) is some(:unreadable(cause))
    and cause != :by_hand
    and @label(page) is none
}

// The page is in that slot, or is a duplicate just if another page had it.
spec fn Books.has_filed(self, before: Ledger, page: PageId, label: Label) -> Bool {
  is_taken = before.form_pages.get(label) is some(holder) and holder != page
  @ledger.places.get(page) is some(place)
    and place == if is_taken { :duplicate(label) } else { :in_form(label) }
}

// Nothing has changed of what has gone out to the client or their preparer.
spec fn Books.keeps_deliveries(self, before: Books, client: Name) -> Bool {
  (was, now) = (before.account(client), @account(client))
  now.last_handover == was.last_handover
    and now.handed_as == was.handed_as
    and now.told == was.told
    and now.asked == was.asked
}

// The client has the same waivers, and each has lost just the slot of theirs that has been emptied.
spec fn Books.keeps_waivers(self, before: Books, client: Name) -> Bool {
  (given, now) = (before.account(client).waivers, @account(client).waivers)
  now.size == given.size and every at, waiver in given {
    now[at].need == waiver.need and every label: Label {
      now[at].always_filled.has(label)
        == (waiver.always_filled.has(label)
          and (label.form.client != client
            or @ledger.form_pages.has(label)
            or not before.ledger.form_pages.has(label)))
    }
  }
}
