// Everything that has happened this season. The books hold only facts, and no conclusions, so the
// practice can change its lists at any time.
part accounts, effects, moves

import json { Json }
import ./checklist { Need }
import ./ledger { Column, FormId, Label, Ledger, PageId }
import ./names { Name, Spelling, Spellings }
import ./remarks { Remark }
import ./waivers { Waiver }

// `source` is the file's path below scanners/. `scanned_at` is by the scanner's clock.
pub data Scan { source: Text, scanned_at: Moment, taken_at: Moment }

// A reader's answer.
pub data Reading { client: Spelling, issuer: Spelling, form: Spelling, page: Int }
pub Reading is Json

pub fn Reading.name(self, column: Column) -> Name {
  Name(if column is :client { @client } else { @issuer })
}

// What a person says that a page is. A field that isn't given stays as it is.
pub data Fields { client: Spelling?, issuer: Spelling?, form: Spelling?, page: Int? }

// What a line of a notice called missing. `begun` is the type of the edition that has only some of
// its pages.
pub data Gap { need: Need, begun: Name? }

// What a line of a letter asked for: a whole form, or the pages `numbers` of the edition that was
// begun. Older journals don't have those, or its `issuer`.
pub data Ask { need: Need, begun: Name?, issuer: Name? = none, numbers: Set<Int> = Set() }

pub data Handover { preparer: Name, pages: List<PageId> }

pub type Event =
  | scanned(Scan)
  | identified(page: PageId, reading: Reading)
  | rejected(page: PageId, reason: Text)
  | labeled(page: PageId, reading: Reading)  // What the reader said of a page that was rejected.
  | waived(client: Name, need: Need)
  | awaited(client: Name, preparer: Spelling)
  | released(client: Name, handover: Handover)
  | covered(client: Name, remarks: List<Remark>)  // What the cover of that handover said.
  | notified(client: Name, gaps: List<Gap>, remarks: List<Remark>)
  | asked(client: Name, asks: List<Ask>)  // What a letter said.
  | delivered(destination: Text)
  | refiled(page: PageId, fields: Fields)
  | put_in_tray(page: PageId)
  | aliased(column: Column, other: Name, name: Spelling)
  | renamed(page: PageId, column: Column, name: Name)  // What an alias did to one page.
  | sent_back(page: PageId)                            // From the tray, to be read again.

pub Event is Json {
  is_saved = true
  asked as "requested"
}

pub type Books {
  pub readonly ledger: Ledger,
  pub readonly scans: List<Scan> = [],
  pub readonly tray_labels: Map<PageId, Label> = Map(),  // Not every page in the tray has one.
  // The names that the reader gave, except those that a refile has set or dropped.
  pub readonly read_as: Map<(PageId, Column), Name> = Map(),
  pub readonly aliases: Map<(Column, Name), Name> = Map(),
  pub readonly accounts: Map<Name, Account> = Map(),
  pub readonly awaited_by: Map<Name, Name> = Map(),  // From a client to a preparer.
  pub readonly deliveries: List<Text> = [],
  pub readonly spellings: Spellings,
  pub readonly move_count: Size = 0,  // It grows with each refile, alias or retry.
  last_refiled: PageId? = none,
  pub readonly sent_back: List<PageId> = [],  // In order, and once for each time.
}
  // Every scanned page has a place in the ledger.
  claim @scans.size == @ledger.places.size

  // An account has just the pages that are filed as its client's.
  claim every client, account in @accounts {
    every page in account.pages {
      @ledger.places.get(page) is some(:in_form(label) | :duplicate(label))
        and label.form.client == client
    }
  }
  claim every page, place in @ledger.places {
    if place is :in_form(label) | :duplicate(label) {
      @accounts.get(label.form.client) is some(account) and account.pages.has(page)
    }
  }

  // It also has just the pages in the tray that name its client.
  claim every client, account in @accounts {
    every page in account.tray {
      @tray_labels.get(page) is some(label) and label.form.client == client
    }
  }
  claim every page, label in @tray_labels {
    @ledger.places.get(page) is some(:unreadable(_))
      and @accounts.get(label.form.client) is some(account)
      and account.tray.has(page)
  }

// The event is about a page that's in the wrong place for it.
pub data OutOfTurn { page: PageId }

pub fn Books.new() -> Books { Books { ledger: Ledger(), spellings: Spellings() } }

// Returns the client's pages in the tray, except those that another scan has made up for.
pub fn Books.in_tray(self, client: Name) -> List<PageId> {
  account = @accounts.get(client) else return []
  account.tray.filter(page => @ledger.find(@tray_labels[page]) is none)
}

// Returns a page's fields, wherever it is.
pub fn Books.label(self, page: PageId) -> Label? {
  place = try @ledger.places.get(page)
  place.slot() else @tray_labels.get(page)
}

pub fn Books.has_alias_for(self, reading: Reading) -> Bool {
  Column.all.any(column => @aliases.has((column, reading.name(column))))
}

pub fn Books.apply(edit self, event: Event) {
  // effects.stet spells these out.
  claim @keeps_every_page(old self, event, succeeds)
  claim @follows_the_reader(old self, event, succeeds)
  claim @follows_the_person(old self, event, succeeds)
  claim @keeps_other_tray_labels(old self, event)
  claim if succeeds { @keeps_names_read(old self, event) }
  claim @records_waivers(old self, event)
  claim @records_handovers(old self, event)
  claim @records_what_was_told(old self, event)
  claim @records_letters(old self, event)
  claim @records_waits(old self, event)

  match event {
    :scanned(scan) => @add_scan(scan)
    :identified(page, reading) => @identify(page, reading)
    :rejected(page, reason) => @reject(page, reason)
    :labeled(page, reading) => @label_rejected(page, reading)
    :waived(client, need) => @note_waiver(client, need)
    :awaited(client, preparer) => @awaited_by[client] = @spellings.learn(preparer)
    :released(client, handover) => @note_handover(client, handover)
    :covered(client, listed) => @note_cover(client, listed)
    :notified(client, gaps, listed) => @note_notice(client, gaps, listed)
    :asked(client, asks) => @note_letter(client, asks)
    :delivered(destination) => @deliveries.push(destination)
    :refiled(page, fields) => @refile(page, fields)
    :put_in_tray(page) => @put_in_tray(page)
    :aliased(column, other, name) => @add_alias(column, other, name)
    :renamed(page, column, name) => @rename(page, column, name)
    :sent_back(page) => @send_back(page)
  }
}

fn Books.add_scan(edit self, scan: Scan) {
  _ = @ledger.add_page()
  @scans.push(scan)
}

fn Books.identify(edit self, page: PageId, reading: Reading) {
  if not @ledger.is_unread(page) { fail OutOfTurn { page } }
  label = label_of(reading, edit @spellings)
  @file(page, label)
  @note_reading(page, label)
}

fn Books.reject(edit self, page: PageId, reason: Str) {
  if not @ledger.is_unread(page) { fail OutOfTurn { page } }
  @ledger.put_in_tray(page, :rejected(reason))
}

fn Books.label_rejected(edit self, page: PageId, reading: Reading) {
  if @ledger.places.get(page) is not some(:unreadable(_)) or @tray_labels.has(page) {
    fail OutOfTurn { page }
  }

  label = label_of(reading, edit @spellings)
  @label_in_tray(page, label)
  @note_reading(page, label)
}

fn Books.note_reading(edit self, page: PageId, label: Label) {
  @read_as[(page, :client)] = label.form.client
  @read_as[(page, :issuer)] = label.form.issuer
}

fn Books.file(edit self, page: PageId, label: Label) {
  @ledger.file(page, label)
  @accounts.get_or_insert(label.form.client, Account {}).pages.push(page)
}

fn Books.label_in_tray(edit self, page: PageId, label: Label) {
  require @ledger.places.get(page) is some(:unreadable(_)) and not @tray_labels.has(page)

  @tray_labels[page] = label
  @accounts.get_or_insert(label.form.client, Account {}).tray.push(page)
}

fn label_of(reading: Reading, edit spellings: Spellings) -> Label {
  form = FormId {
    client: spellings.learn(reading.client),
    issuer: spellings.learn(reading.issuer),
    form_type: spellings.learn(reading.form),
  }

  Label { form, number: reading.page }
}
