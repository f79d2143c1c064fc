// Everything that has happened this season. The books hold only facts, and no conclusions, so the
// practice can change its lists at any time.
part moves

import json { Json }
import ./checklist { Need }
import ./ledger { Column, FormId, Label, Ledger, PageId }
import ./names { Name, Spelling, Spellings }
import ./remarks { Remark }
import ./waivers { Waiver }

// `source` is the file's path below scanners/. `scanned_at` is by the scanner's clock.
pub data Scan { source: Text, scanned_at: Moment, taken_at: Moment }

// A reader's answer.
pub data Reading { client: Spelling, issuer: Spelling, form: Spelling, page: Int }
pub Reading is Json

pub fn Reading.name(self, column: Column) -> Name {
  Name(if column is :client { @client } else { @issuer })
}

// What a person says that a page is. A field that isn't given stays as it is.
pub data Fields { client: Spelling?, issuer: Spelling?, form: Spelling?, page: Int? }

// What a line of a notice called missing. `begun` is the type of the edition that has only some of
// its pages.
pub data Gap { need: Need, begun: Name? }

// What a line of a letter asked for: a whole form, or the pages `numbers` of the edition that was
// begun. Older journals don't have those, or its `issuer`.
pub data Ask { need: Need, begun: Name?, issuer: Name? = none, numbers: Set<Int> = Set() }

pub data Handover { preparer: Name, pages: List<PageId> }

pub type Event =
  | scanned(Scan)
  | identified(page: PageId, reading: Reading)
  | rejected(page: PageId, reason: Text)
  | labeled(page: PageId, reading: Reading)  // What the reader said of a page that was rejected.
  | waived(client: Name, need: Need)
  | awaited(client: Name, preparer: Spelling)
  | released(client: Name, handover: Handover)
  | covered(client: Name, remarks: List<Remark>)  // What the cover of that handover said.
  | notified(client: Name, gaps: List<Gap>, remarks: List<Remark>)
  | asked(client: Name, asks: List<Ask>)  // What a letter said.
  | delivered(destination: Text)
  | refiled(page: PageId, fields: Fields)
  | put_in_tray(page: PageId)
  | aliased(column: Column, other: Name, name: Spelling)
  | renamed(page: PageId, column: Column, name: Name)  // What an alias did to one page.
  | sent_back(page: PageId)                            // From the tray, to be read again.

pub Event is Json {
  is_saved = true
  asked as "requested"
}

// A remark, with the fields that it shows of its page. Once those change, it's another line.
pub data Line { remark: Remark, label: Label? }

// What a preparer has heard of a file, from the cover of its last handover and the notices since.
// `goes_to` is who they last heard is getting it.
pub data Told { lines: Set<Line> = Set(), gaps: List<Gap> = [], goes_to: Name? = none }

// What has happened to one client.
pub data Account {
  pages: List<PageId> = [],  // In forms or duplicates.
  tray: List<PageId> = [],   // The rejected pages that name this client.
  waivers: List<Waiver> = [],
  last_handover: Handover? = none,
  handed_as: Map<PageId, Label> = Map(),  // The slot that each page of that handover had then.
  told: Told = Told {},
  asked: List<Ask> = [],  // The lines of every letter so far.
}

pub type Books {
  pub readonly ledger: Ledger,
  pub readonly scans: List<Scan> = [],
  pub readonly tray_labels: Map<PageId, Label> = Map(),  // Not every page in the tray has one.
  // The names that the reader gave, except those that a refile has set or dropped.
  pub readonly read_as: Map<(PageId, Column), Name> = Map(),
  pub readonly aliases: Map<(Column, Name), Name> = Map(),
  pub readonly accounts: Map<Name, Account> = Map(),
  pub readonly awaited_by: Map<Name, Name> = Map(),  // From a client to a preparer.
  pub readonly deliveries: List<Text> = [],
  pub readonly spellings: Spellings,
  pub readonly mends: Size = 0,  // How often a person has put readings right.
  last_refiled: PageId? = none,
  pub readonly sent_back: List<PageId> = [],  // In order, and once for each time.
}
  // Every scanned page has a place in the ledger.
  claim @scans.size == @ledger.places.size

  // An account has just the pages that are filed as its client's.
  claim every client, account in @accounts {
    every page in account.pages {
      @ledger.places.get(page) is some(:in_form(label) | :duplicate(label))
        and label.form.client == client
    }
  }
  claim every page, place in @ledger.places {
    if place is :in_form(label) | :duplicate(label) {
      @accounts.get(label.form.client) is some(account) and account.pages.has(page)
    }
  }

  // It also has just the pages in the tray that name its client.
  claim every client, account in @accounts {
    every page in account.tray {
      @tray_labels.get(page) is some(label) and label.form.client == client
    }
  }
  claim every page, label in @tray_labels {
    @ledger.places.get(page) is some(:unreadable(_))
      and @accounts.get(label.form.client) is some(account)
      and account.tray.has(page)
  }

// The event is about a page that's in the wrong place for it.
pub data OutOfTurn { page: PageId }

pub fn Books.new() -> Books { Books { ledger: Ledger(), spellings: Spellings() } }

const new_account = Account {}

pub fn Books.account(self, client: Name) -> read Account { @accounts.get(client) else new_account }

// Returns the client's pages in the tray, except those that another scan has made up for.
pub fn Books.in_tray(self, client: Name) -> List<PageId> {
  account = @accounts.get(client) else return []
  account.tray.filter(page => @ledger.find(@tray_labels[page]) is none)
}

// Returns a page's fields, wherever it is.
pub fn Books.label(self, page: PageId) -> Label? {
  place = try @ledger.places.get(page)
  place.slot() else @tray_labels.get(page)
}

pub fn Books.has_alias_for(self, reading: Reading) -> Bool {
  Column.all.any(column => @aliases.has((column, reading.name(column))))
}

pub fn Books.line(self, remark: Remark) -> Line {
  match remark {
    :held(page) | :duplicate(page) | :in_tray(page) => Line { remark, label: @label(page) }
    :waived(_) | :withdrawn(_) | :complete(_) | :reassigned(_) => Line { remark, label: none }
  }
}

pub fn Books.has_told(self, client: Name, remark: Remark) -> Bool {
  @account(client).told.lines.has(@line(remark))
}

pub fn Books.apply(edit self, event: Event) {
  // No page is forgotten, and one that has its place stays there until a person moves a page.
  claim @ledger.places.size >= old @ledger.places.size
  claim every page, place in old @ledger.places {
    place is :unread
      or @ledger.places[page] == place
      or (moved_by(event) is not none and @ledger.places[page] is not :unread)
      or event == :sent_back(page)
  }

  // Only a scan adds a page, and only an event about a page moves it, or its slot's being vacated.
  claim if event is :scanned(_) {
    succeeds and @ledger.places == old @ledger.places + [:unread]
  } else {
    @ledger.places.size == old @ledger.places.size
  }

  claim every page, place in old @ledger.places {
    @ledger.places[page] == place
      or (event is :identified(judged, _) | :rejected(judged, _) | :sent_back(judged)
        and judged == page)
      or (moved_by(event) is some(moved) and (moved == page or @fills_in(old @ledger, moved, page)))
  }

  // A page goes just where its reader said, and is a duplicate only if that slot was taken.
  claim if event is :identified(page, reading) and (old @ledger).is_unread(page) {
    succeeds
      and @ledger.places[page] is :in_form(label) | :duplicate(label)
      and is_read_as(reading, label)
      and (@ledger.places[page] is :duplicate(_)) == (old @ledger).form_pages.has(label)
  }

  claim if event is :rejected(page, _) and (old @ledger).is_unread(page) {
    succeeds and @ledger.places[page] is :unreadable(_)
  }

  // A page that has fields, or was put in the tray by hand, is never sent back.
  claim if event is :sent_back(page) {
    succeeds == (old self).is_failed_page(page)
      and if succeeds { @ledger.is_unread(page) } else { @ledger.places == old @ledger.places }
  }

  // A page in the tray is shown to just the client that its reader named, as what it was read as.
  claim if event is :labeled(page, reading) and succeeds {
    @ledger.places[page] is :unreadable(_)
      and @tray_labels.get(page) is some(label)
      and is_read_as(reading, label)
  }

  claim every page: PageId {
    @tray_labels.get(page) == (old @tray_labels).get(page)
      or (event is :labeled(judged, _) and judged == page)
      or moved_by(event) == page
  }

  // The name that the reader gave is kept until a refile sets or drops it, and never comes back.
  claim if succeeds {
    every page: PageId {
      every column: Column {
        @read_as.get((page, column))
          == name_read(event, page, column, (old @read_as).get((page, column)))
      }
    }
  }

  // A waiver, a handover, a letter or a wait reaches its own client, and nobody else.
  claim every client: Name {
    if event is :waived(named, need) and named == client {
      @account(client).waivers.last() is some(waiver)
        and @account(client).waivers == (old self).account(client).waivers + [waiver]
        and waiver.need == need
        and every label: Label {
          waiver.always_filled.has(label)
            == (label.form.client == client and @ledger.form_pages.has(label))
        }
    } else if moved_by(event) is not none {
      @keeps_waivers(old self, client)
    } else {
      @account(client).waivers == (old self).account(client).waivers
    }
  }

  claim every client: Name {
    if event is :released(named, handover) and named == client {
      @account(client).last_handover == handover and every page: PageId {
        @account(client).handed_as.get(page)
          == if handover.pages.has(page) { @label(page) } else { none }
      }
    } else {
      @account(client).last_handover == (old self).account(client).last_handover
        and @account(client).handed_as == (old self).account(client).handed_as
    }
  }

  // What a preparer has been told starts afresh with each cover, and grows by each notice. What a
  // cover withdraws was in the handover before, so it's news if it's withdrawn from this one too.
  claim if event is :covered(client, listed) {
    @account(client).told.gaps.is_empty() and every remark: Remark {
      @has_told(client, remark) == (listed.has(remark) and remark is not :withdrawn(_))
    }
  }

  claim if event is :notified(client, _, listed) {
    every remark: Remark {
      @has_told(client, remark) == (listed.has(remark) or (old self).has_told(client, remark))
    }
  }

  claim if event is :notified(client, gaps, listed) {
    every gap: Gap {
      @account(client).told.gaps.has(gap)
        == (gaps.has(gap)
          or ((old self).account(client).told.gaps.has(gap)
            and not listed.has(:waived(gap.need))
            and every remark in listed { remark is not :complete(_) }))
    }
  }

  // A preparer is taken to know who gets their file only once a notice has said so.
  claim if event is :released(client, _) | :covered(client, _) {
    @account(client).told.goes_to is none
  }

  claim if event is :notified(client, _, listed) {
    if @account(client).told.goes_to is some(next) {
      listed.has(:complete(next))
        or listed.has(:reassigned(next))
        or (old self).account(client).told.goes_to == next
    }
  }

  claim every client: Name {
    (event is :released(named, _) | :covered(named, _) | :notified(named, _, _) and named == client)
      or @account(client).told == (old self).account(client).told
  }

  claim every client: Name {
    if event is :asked(named, asks) and named == client {
      @account(client).asked == (old self).account(client).asked + asks
    } else {
      @account(client).asked == (old self).account(client).asked
    }
  }

  claim every client: Name {
    if event is :awaited(named, preparer) and named == client {
      @awaited_by.get(client) == Name(preparer)
    } else {
      @awaited_by.get(client) == (old @awaited_by).get(client)
    }
  }

  match event {
    :scanned(scan) => {
      _ = @ledger.add_page()
      @scans.push(scan)
    }
    :identified(page, reading) => {
      if not @ledger.is_unread(page) { fail OutOfTurn { page } }
      label = label_of(reading, edit @spellings)
      @file(page, label)
      @note_reading(page, label)
    }
    :rejected(page, reason) => {
      if not @ledger.is_unread(page) { fail OutOfTurn { page } }
      @ledger.put_in_tray(page, :rejected(reason))
    }
    :labeled(page, reading) => {
      if @ledger.places.get(page) is not some(:unreadable(_)) or @tray_labels.has(page) {
        fail OutOfTurn { page }
      }

      label = label_of(reading, edit @spellings)
      @label_in_tray(page, label)
      @note_reading(page, label)
    }
    :waived(client, need) => {
      waiver = Waiver { need, always_filled: @filled_slots(client) }
      @accounts.get_or_insert(client, Account {}).waivers.push(waiver)
    }
    :awaited(client, preparer) => @awaited_by[client] = @spellings.learn(preparer)
    :released(client, handover) => {
      handed_as = @labels_of(handover.pages)
      edit account = @accounts.get_or_insert(client, Account {})
      (account.last_handover, account.handed_as, account.told) = (handover, handed_as, Told {})
    }
    :covered(client, listed) => {
      told = @told_by_cover(listed)
      @accounts.get_or_insert(client, Account {}).told = told
    }
    :notified(client, gaps, listed) => {
      lines = listed.map(remark => @line(remark))
      edit told = @accounts.get_or_insert(client, Account {}).told

      // Once a form is known to be waived or no longer missing, it's news if it reopens the file.
      if listed.any(remark => remark is :complete(_)) { told.gaps.clear() }
      told.gaps.retain(gap => not listed.has(:waived(gap.need)))
      told.gaps.extend(gaps)
      told.goes_to = listed.filter_map(remark => remark.goes_to()).last() else told.goes_to
      told.lines.extend(lines)
    }
    :asked(client, asks) => @accounts.get_or_insert(client, Account {}).asked.extend(asks)
    :delivered(destination) => @deliveries.push(destination)
    :refiled(page, _) | :put_in_tray(page) | :renamed(page, _, _) => @apply_move(page, event)
    :aliased(column, other, name) => {
      @aliases[(column, other)] = @spellings.learn(name)
      @mends += 1
    }
    :sent_back(page) => @send_back(page)
  }
}

fn Books.note_reading(edit self, page: PageId, label: Label) {
  @read_as[(page, :client)] = label.form.client
  @read_as[(page, :issuer)] = label.form.issuer
}

fn Books.file(edit self, page: PageId, label: Label) {
  @ledger.file(page, label)
  @accounts.get_or_insert(label.form.client, Account {}).pages.push(page)
}

fn Books.label_in_tray(edit self, page: PageId, label: Label) {
  require @ledger.places.get(page) is some(:unreadable(_)) and not @tray_labels.has(page)

  @tray_labels[page] = label
  @accounts.get_or_insert(label.form.client, Account {}).tray.push(page)
}

fn Books.filled_slots(self, client: Name) -> Set<Label> {
  claim every label: Label {
    result.has(label) == (label.form.client == client and @ledger.form_pages.has(label))
  }

  Set.of(@account(client).pages.filter_map(page => @ledger.places[page].slot()))
}

fn Books.labels_of(self, pages: [PageId]) -> Map<PageId, Label> {
  claim every page: PageId {
    result.get(page) == if pages.has(page) { @label(page) } else { none }
  }

  var labels = Map<PageId, Label>()
  for page in pages {
    if @label(page) is some(label) { labels[page] = label }
  }

  labels
}

fn Books.told_by_cover(self, listed: [Remark]) -> Told {
  lasting = listed.filter(remark => remark is not :withdrawn(_))
  Told { lines: Set.of(lasting.map(remark => @line(remark))) }
}

fn label_of(reading: Reading, edit spellings: Spellings) -> Label {
  form = FormId {
    client: spellings.learn(reading.client),
    issuer: spellings.learn(reading.issuer),
    form_type: spellings.learn(reading.form),
  }

  Label { form, number: reading.page }
}

spec fn is_read_as(reading: Reading, label: Label) -> Bool {
  label.form.client == Name(reading.client)
    and label.form.issuer == Name(reading.issuer)
    and label.form.form_type == Name(reading.form)
    and label.number == reading.page
}
