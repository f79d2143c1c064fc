// What an event does to the books, and what it leaves alone. `Books.apply` claims each of these,
// where `self` is the books after the event. All but `keeps_names_read` cover a refused one too.
part of books

// No page is forgotten, and only a scan adds one. A page that has its place stays there until a
// person moves a page, and only an event about a page moves it, or its slot's being vacated.
spec fn Books.keeps_every_page(self, before: Books, event: Event, is_accepted: Bool) -> Bool {
  (was, now) = (before.ledger.places, @ledger.places)
  has_right_size = if event is :scanned(_) {
    is_accepted and now == was + [:unread]
  } else {
    now.size == was.size
  }

  has_right_size and every page, place in was {
    now[page] == place
      or (event is :identified(judged, _) | :rejected(judged, _)
        and judged == page
        and place is :unread)
      or event == :sent_back(page)
      or (moved_by(event) is some(moved)
        and place is not :unread
        and now[page] is not :unread
        and (moved == page or @fills_in(before.ledger, moved, page)))
  }
}

// A page goes just where its reader said, and is a duplicate only if that slot was taken. One in
// the tray is shown to just the client that its reader named, as what it was read as.
spec fn Books.follows_the_reader(self, before: Books, event: Event, is_accepted: Bool) -> Bool {
  match event {
    :identified(page, reading) if before.ledger.is_unread(page) => is_accepted
      and @ledger.places.get(page) is some(:in_form(label) | :duplicate(label))
      and is_read_as(reading, label)
      and (@ledger.places[page] is :duplicate(_)) == before.ledger.form_pages.has(label)
    :rejected(page, _) if before.ledger.is_unread(page) =>
      is_accepted and @ledger.places.get(page) is some(:unreadable(_))
    :labeled(page, reading) if is_accepted => @ledger.places.get(page) is some(:unreadable(_))
      and @tray_labels.get(page) is some(label)
      and is_read_as(reading, label)
    else => true
  }
}

// A page goes just where a person says. An alias changes just one name, and takes no page into or
// out of the tray. A page that has fields, or was put in the tray by hand, is never sent back.
spec fn Books.follows_the_person(self, before: Books, event: Event, is_accepted: Bool) -> Bool {
  match event {
    :refiled(page, fields) if before.is_read(page) => {
      label = fields.over(before.label(page)) else return true
      is_accepted and @has_filed(before.ledger, page, label)
    }
    :put_in_tray(page) if before.is_read(page) =>
      is_accepted and @ledger.places.get(page) == :unreadable(:by_hand) and @label(page) is none
    :renamed(page, column, name) => {
      had = before.label(page) else return true
      is_accepted
        and if before.ledger.places[page] is :unreadable(_) {
          @ledger.places == before.ledger.places and @label(page) == had.with_name(column, name)
        } else {
          @has_filed(before.ledger, page, had.with_name(column, name))
        }
    }
    :sent_back(page) => is_accepted == before.is_failed_page(page)
      and if is_accepted { @ledger.is_unread(page) } else { @ledger.places == before.ledger.places }
    else => true
  }
}

spec fn Books.keeps_other_tray_labels(self, before: Books, event: Event) -> Bool {
  every page: PageId {
    @tray_labels.get(page) == before.tray_labels.get(page)
      or (event is :labeled(judged, _) and judged == page)
      or moved_by(event) == page
  }
}

// The name that the reader gave is kept until a refile sets or drops it, and never comes back.
spec fn Books.keeps_names_read(self, before: Books, event: Event) -> Bool {
  every page: PageId {
    every column: Column {
      @read_as.get((page, column))
        == name_read(event, page, column, before.read_as.get((page, column)))
    }
  }
}

// A waiver, a handover, a notice, a letter or a wait reaches its own client, and nobody else.

spec fn Books.records_waivers(self, before: Books, event: Event) -> Bool {
  every client: Name {
    if event is :waived(named, need) and named == client {
      @account(client).waivers.last() is some(waiver)
        and @account(client).waivers == before.account(client).waivers + [waiver]
        and waiver.need == need
        and every label: Label {
          waiver.always_filled.has(label)
            == (label.form.client == client and @ledger.form_pages.has(label))
        }
    } else if moved_by(event) is not none {
      @keeps_waivers(before, client)
    } else {
      @account(client).waivers == before.account(client).waivers
    }
  }
}

spec fn Books.records_handovers(self, before: Books, event: Event) -> Bool {
  every client: Name {
    if event is :released(named, handover) and named == client {
      @account(client).last_handover == handover and every page: PageId {
        @account(client).handed_as.get(page)
          == if handover.pages.has(page) { @label(page) } else { none }
      }
    } else {
      @account(client).last_handover == before.account(client).last_handover
        and @account(client).handed_as == before.account(client).handed_as
    }
  }
}

// What a preparer has been told starts afresh with each cover, and grows by each notice. They're
// taken to know who gets their file only once a notice has said so.
spec fn Books.records_what_was_told(self, before: Books, event: Event) -> Bool {
  every client: Name {
    match event {
      :released(named, _) if named == client => @account(client).told.goes_to is none
      :covered(named, listed) if named == client => @has_heard_cover(client, listed)
      :notified(named, gaps, listed) if named == client =>
        @has_heard_notice(before, client, gaps, listed)
      else => @account(client).told == before.account(client).told
    }
  }
}

// What a cover withdraws was in the handover before, so it's news if it's withdrawn from this one
// too.
spec fn Books.has_heard_cover(self, client: Name, listed: [Remark]) -> Bool {
  told = @account(client).told
  told.goes_to is none and told.gaps.is_empty() and every remark: Remark {
    @has_told(client, remark) == (listed.has(remark) and remark is not :withdrawn(_))
  }
}

spec fn Books.has_heard_notice(
  self,
  before: Books,
  client: Name,
  gaps: [Gap],
  listed: [Remark],
) -> Bool {
  (was, now) = (before.account(client).told, @account(client).told)
  has_its_lines = every remark: Remark {
    @has_told(client, remark) == (listed.has(remark) or before.has_told(client, remark))
  }

  has_its_gaps = every gap: Gap {
    now.gaps.has(gap)
      == (gaps.has(gap)
        or (was.gaps.has(gap)
          and not listed.has(:waived(gap.need))
          and every remark in listed { remark is not :complete(_) }))
  }

  has_its_lines
    and has_its_gaps
    and if now.goes_to is some(next) {
      listed.has(:complete(next)) or listed.has(:reassigned(next)) or was.goes_to == next
    }
}

spec fn Books.records_letters(self, before: Books, event: Event) -> Bool {
  every client: Name {
    if event is :asked(named, asks) and named == client {
      @account(client).asked == before.account(client).asked + asks
    } else {
      @account(client).asked == before.account(client).asked
    }
  }
}

spec fn Books.records_waits(self, before: Books, event: Event) -> Bool {
  :awaited(named, preparer) = event else return identical(@awaited_by, before.awaited_by)
  every client: Name {
    @awaited_by.get(client)
      == if client == named { Name(preparer) } else { before.awaited_by.get(client) }
  }
}

// The terms of those.

spec fn is_read_as(reading: Reading, label: Label) -> Bool {
  label.form.client == Name(reading.client)
    and label.form.issuer == Name(reading.issuer)
    and label.form.form_type == Name(reading.form)
    and label.number == reading.page
}

spec fn moved_by(event: Event) -> PageId? {
  if event is :refiled(page, _) | :put_in_tray(page) | :renamed(page, _, _) { page } else { none }
}

// The reader's name for a page, as far as aliases go, after an event.
spec fn name_read(event: Event, page: PageId, column: Column, before: Name?) -> Name? {
  match event {
    :identified(judged, reading) | :labeled(judged, reading) if judged == page => {
      spelling = if column is :client { reading.client } else { reading.issuer }
      Name(spelling)
    }
    :refiled(moved, fields) if moved == page => {
      is_set = if column is :client { fields.client is not none } else { fields.issuer is not none }
      if is_set { none } else { before }
    }
    :put_in_tray(moved) if moved == page => none
    else => before
  }
}

// The page was the earliest-scanned duplicate for the slot that `moved` had, and now has that slot.
spec fn Books.fills_in(self, before: Ledger, moved: PageId, page: PageId) -> Bool {
  @ledger.places.get(page) == ledger.place_without(before.places, moved, page)
}
