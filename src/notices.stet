// Works out what has happened to a handed-over file that its preparer hasn't been told.
import ./books { Books, Event, Gap, Handover }
import ./checklist { Checklist, Need }
import ./ledger { Label, PageId }
import ./names { Name }
import ./owed { Item }
import ./practice { Practice, Standing }
import ./remarks { Remark }

pub data Notice { client: Name, preparer: Name, missing: List<Item>, remarks: List<Remark> }

// Returns none if the file has never been handed over, or there's nothing new.
pub fn news(practice: Practice, checked: Checklist) -> Notice? {
  spec before = practice.books.account(checked.client)

  // A notice goes to whoever has the file, and is never empty.
  claim if result is some(notice) {
    notice.client == checked.client
      and before.last_handover?.preparer == notice.preparer
      and not (notice.missing.is_empty() and notice.remarks.is_empty())
  }

  // It has just the remarks that the cover would have now, and that haven't been told.
  claim if before.last_handover is not none {
    every remark: Remark {
      (result is some(notice) and notice.remarks.has(remark))
        == (remarks.on_file(practice, checked).has(remark)
          and not practice.books.has_told(checked.client, remark))
    }
  }

  // It calls nothing missing that isn't, or that has been told.
  claim if result is some(notice) {
    every item in notice.missing {
      checked.missing.has(item.need) and not before.told.gaps.has(gap_of(item))
    }
  }

  // A preparer never takes a reopened file for complete. Each form that it lacks has been called
  // missing, or is now.
  claim if before.last_handover is not none {
    every need in checked.missing {
      (any gap in before.told.gaps { may_be_one_form(gap.need, need) })
        or (result is some(notice)
          and any item in notice.missing { may_be_one_form(item.need, need) })
    }
  }

  account = try practice.books.accounts.get(checked.client)
  handover = try account.last_handover
  notice = Notice {
    client: checked.client,
    preparer: handover.preparer,
    missing: owed.items(practice.lists.types, checked)
      .filter(item => is_new(item, account.told.gaps, checked.missing)),
    remarks: remarks.on_file(practice, checked)
      .filter(remark => not practice.books.has_told(checked.client, remark)),
  }

  if notice.missing.is_empty() and notice.remarks.is_empty() { none } else { notice }
}

// Returns a notice of just the withdrawn pages, for a preparer who will get no other news.
pub fn withdrawals(records: Books, client: Name) -> Notice? {
  spec last = records.account(client).last_handover
  claim if result is some(notice) {
    notice.client == client
      and last?.preparer == notice.preparer
      and notice.missing.is_empty()
      and not notice.remarks.is_empty()
  }

  claim if last is not none {
    every remark: Remark {
      (result is some(notice) and notice.remarks.has(remark))
        == (remark is :withdrawn(page)
          and records.is_withdrawn(client, page)
          and not records.has_told(client, remark))
    }
  }

  handover = try records.account(client).last_handover
  untold = records.withdrawn(client)
    .map(page => Remark.withdrawn(page))
    .filter(remark => not records.has_told(client, remark))
  if untold.is_empty() { return none }
  Notice { client, preparer: handover.preparer, missing: [], remarks: untold }
}

// Returns what the preparer who has a file must hear before it's handed over to `next`.
pub fn before_handover(records: Books, client: Name, next: Name) -> Notice? {
  spec before = records.account(client)
  spec changes_hands = before.last_handover is some(last) and last.preparer != next
  claim if result is some(notice) {
    changes_hands
      and notice.client == client
      and before.last_handover?.preparer == notice.preparer
      and notice.missing.is_empty()
      and not notice.remarks.is_empty()
  }

  // It has just the untold withdrawals, and who gets the file unless they've heard. If they think
  // that the file isn't complete, it says that it is.
  claim if changes_hands {
    every remark: Remark {
      (result is some(notice) and notice.remarks.has(remark))
        == if remark is :withdrawn(page) {
          records.is_withdrawn(client, page) and not records.has_told(client, remark)
        } else if before.told.gaps.is_empty() {
          remark == :reassigned(next) and before.told.goes_to != next
        } else {
          remark == :complete(next)
        }
    }
  }

  handover = try records.account(client).last_handover
  if handover.preparer == next { return none }
  withdrawn = withdrawals(records, client)
  told = records.account(client).told
  if told.gaps.is_empty() and told.goes_to == next { return withdrawn }
  leaving: Remark = if told.gaps.is_empty() { :reassigned(next) } else { :complete(next) }
  listed = (withdrawn?.remarks else []) + [leaving]
  Notice { client, preparer: handover.preparer, missing: [], remarks: listed }
}

// Returns what the books keep of it.
pub fn Notice.event(self) -> Event {
  :notified(@client, @missing.map(item => gap_of(item)), @remarks)
}

fn gap_of(item: Item) -> Gap { Gap { need: item.need, begun: item.begun?.id.form_type } }

// Returns whether an item says more than the notices that were sent before. Those go by editions,
// whichever pages they lack.
fn is_new(item: Item, sent: [Gap], missing: [Need]) -> Bool {
  not is_among(item, sent) and not continues_an_answer(item, sent, missing)
}

// Calling a form missing covers each of its pages, but not those of a later correction.
fn is_among(item: Item, sent: [Gap]) -> Bool {
  claim if sent.has(gap_of(item)) { result }
  claim if result {
    any gap in sent { gap.need == item.need }
  }

  sent.any(gap => gap.need == item.need and (gap.begun else gap.need.original) == item.edition())
}

// Calling anyone's form missing covers the rest of whichever the client begins.
fn continues_an_answer(item: Item, sent: [Gap], missing: [Need]) -> Bool {
  claim if result {
    item.begun is not none and missing.has(item.need.from_anyone())
  }

  claim if result {
    any gap in sent { gap.need == item.need.from_anyone() }
  }

  item.begins_anyones(missing) and sent.has(Gap { need: item.need.from_anyone(), begun: none })
}

// The terms of the claims.

// A file that's due again goes out with a new cover, in place of a notice. If no cover is going to
// reach the preparer who has the file, they're still told what's withdrawn, and who gets it.
pub spec fn is_due(practice: Practice, notice: Notice) -> Bool {
  if not practice.lists.clients.has(notice.client) {
    return withdrawals(practice.books, notice.client) == notice
  }

  if practice.standing(notice.client) is :due(_, handover) {
    before_handover(practice.books, notice.client, handover.preparer) == notice
  } else {
    news(practice, practice.checklist(notice.client)) == notice
  }
}

spec fn may_be_one_form(one: Need, other: Need) -> Bool {
  one.original == other.original
    and (one.issuer == other.issuer or one.issuer is none or other.issuer is none)
}

// A preparer is never left to work from a page that has been moved since it was handed over. The
// file doesn't stand as handed over, its cover would list the page, and so does a notice unless
// they've been told.
pub proof fn no_page_leaves_unannounced(
  now: Practice,
  client: Name,
  page: PageId,
  had: Label,
  checked: Checklist,
  listed: [Remark],
  notice: Notice?,
) {
  require now.books.account(client).last_handover is not none
  require now.books.account(client).handed_as.get(page) == had
  require now.books.ledger.places.get(page) != :in_form(had)
  require checked.client == client
  require news(now, checked) == notice
  require remarks.on_file(now, checked) == listed
  claim every handover: Handover { not now.books.stands_as_handed(client, handover) }
  claim listed.has(:withdrawn(page))
  claim now.books.has_told(client, :withdrawn(page))
    or (notice is some(sent) and sent.remarks.has(:withdrawn(page)))
}

// A preparer who last heard that a form is missing isn't left waiting once nothing is. They're due
// a new cover, or a notice that says who gets that, or a notice of that form's waiver.
pub proof fn nobody_waits_for_a_complete_file(
  now: Practice,
  client: Name,
  waiting: Name,
  gap: Gap,
  standing: Standing,
) {
  require now.books.account(client).last_handover?.preparer == waiting
  require now.books.account(client).told.gaps.has(gap)
  require now.standing(client) == standing
  claim if standing is :due(_, handover) and handover.preparer != waiting {
    before_handover(now.books, client, handover.preparer) is some(notice)
      and notice.preparer == waiting
      and notice.remarks.has(:complete(handover.preparer))
  }

  claim if standing is :handed_over(file, _) {
    if news(now, file.checklist) returns found {
      found is some(notice) and notice.preparer == waiting and notice.remarks.has(:waived(gap.need))
    }
  }
}
