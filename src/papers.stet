// The reports and letters that people read.
import unicode
import ./assembly
import ./books { Books }
import ./checklist { Checklist, CompleteFile, Need }
import ./ledger { FormId, Label, PageId, Place }
import ./names { Name }
import ./notices { Notice }
import ./office { Room }
import ./owed { Item }
import ./practice { Practice }
import ./remarks { Remark }
import ./shelves

pub fn status(practice: Practice) -> Text {
  var rows: List<List<Text>> = [["CLIENT", "PREPARER", "FILE"]]
  for client, _ in practice.lists.clients {
    standing = practice.standing(client)
    var preparer = practice.spell(practice.preparer(client))
    if practice.books.awaited_by.has(client) and standing is not :handed_over(_, _) {
      preparer += " (waiting)"
    }

    state: Text = match standing {
      :incomplete(checked) => "missing {missing_items(practice, checked).join("; ")}"
      :due(_, _) => "complete"
      :handed_over(_, _) => "handed over"
    }

    rows.push([practice.spell(client), preparer, state + tray_count(practice, client)])
  }

  for client, account in practice.books.accounts {
    has_paper = not account.pages.is_empty() or not account.tray.is_empty()
    if has_paper and not practice.lists.clients.has(client) {
      state = "held: not in last-year.csv{tray_count(practice, client)}"
      rows.push([practice.spell(client), "-", state])
    }
  }

  places = practice.books.ledger.places
  counts = [
    "{places.count(place => place is :in_form(_)).with_commas()} in forms",
    "{places.count(place => place is :duplicate(_)).with_commas()} duplicate",
    "{places.count(place => place is :unreadable(_)).with_commas()} unreadable",
    "{places.count(place => place is :unread).with_commas()} unread",
  ]
  "{unicode.format_table(rows, [])}\n{places.size.with_noun("page", "pages")}: {counts.join(", ")}\n"
}

fn tray_count(practice: Practice, client: Name) -> Text {
  count = practice.books.in_tray(client).size
  if count == 0 { "" } else { " ({count.with_commas()} in the tray)" }
}

pub type Pile = form | duplicate | unreadable | unread

fn pile_of(place: Place) -> Pile {
  match place {
    :in_form(_) => :form
    :duplicate(_) => :duplicate
    :unreadable(_) => :unreadable
    :unread => :unread
  }
}

// Lists every page with its place, or only those in one pile.
pub fn pages(practice: Practice, only: Pile?) -> Text {
  page_table(practice, page => only is none or only == pile_of(practice.books.ledger.places[page]))
}

// What a move may change of a page.
pub data Position { pile: Pile, label: Label? }

pub fn positions(records: Books) -> List<Position> {
  places = records.ledger.places
  List.filled_by(places.size, page => Position {
    pile: pile_of(places[page]),
    label: records.label(page),
  })
}

pub fn moved_pages(practice: Practice, before: [Position]) -> Text {
  after = positions(practice.books)
  page_table(practice, page => after[page] != before[page])
}

fn page_table(practice: Practice, is_listed: fn(PageId) -> Bool) -> Text {
  var rows: List<List<Text>> = [["PAGE", "SCANNED AS", "PLACE", "WHAT"]]
  for page, place in practice.books.ledger.places {
    if not is_listed(page) { continue }
    what: Text = match place {
      :in_form(label) if is_replaced(practice, label.form) =>
        "{describe_owned_page(practice, label)} (replaced)"
      :in_form(label) | :duplicate(label) => describe_owned_page(practice, label)
      :unreadable(:by_hand) => "put there by hand"
      :unreadable(:rejected(reason)) => reason
      :unread => ""
    }

    name = shelves.file_name(practice.books, page)
    rows.push([name, practice.books.scans[page].source, pile_of(place).name, what])
  }

  unicode.format_table(rows, [])
}

fn is_replaced(practice: Practice, form: FormId) -> Bool {
  begun = practice.books.ledger.forms_of(form.client)
  begun.any(other => assembly.replaces(practice.lists.types, other, form))
}

pub fn cover(practice: Practice, file: CompleteFile, listed: [Remark]) -> Text {
  client = file.checklist.client
  account = practice.books.account(client)
  var text =
    "Tax file of {practice.spell(client)}, for {practice.spell(practice.preparer(client))}\n"
  if account.last_handover is not none {
    text += "This replaces the file that was handed over before.\n"
  }

  text
    + section("Forms:", file.forms().map(form => describe_form(practice, form.id)))
    + remark_sections(practice, client, listed)
}

pub fn notice(practice: Practice, news: Notice) -> Text {
  "Notice about the tax file of {practice.spell(news.client)}, for {practice.spell(news.preparer)}\n"
    + "This is new since the file was handed over.\n"
    + section("Now missing:", news.missing.map(item => describe_item(practice, item)))
    + remark_sections(practice, news.client, news.remarks)
}

// These are in the order that a cover or a notice has them.
table Heading | title: Str {
  complete    | "Complete again:"
  reassigned  | "Reassigned:"
  withdrawn   | "Withdrawn:"
  waived      | "Waived:"
  held        | "Held for waived forms:"
  duplicate   | "Set aside as duplicates:"
  in_tray     | "In the tray:"
}

fn remark_sections(practice: Practice, client: Name, listed: [Remark]) -> Text {
  var lines = Map<Heading, List<Text>>()
  for remark in listed {
    (heading, line) = describe_remark(practice, client, remark)
    lines.get_or_insert(heading, []).push(line)
  }

  Heading.all.map(heading => section(heading.title, lines.get(heading) else [])).join("")
}

fn describe_remark(practice: Practice, client: Name, remark: Remark) -> (Heading, Text) {
  match remark {
    :complete(preparer) => (:complete, "the file goes to {practice.spell(preparer)}")
    :reassigned(preparer) => (:reassigned, "the file goes to {practice.spell(preparer)}")
    :withdrawn(page) => {
      label = practice.books.account(client).handed_as[page]
      (:withdrawn, describe_page_as(practice, page, label))
    }
    :waived(need) => (:waived, describe_need(practice, need))
    :held(page) => (:held, describe_stored_page(practice, page))
    :duplicate(page) => (:duplicate, describe_stored_page(practice, page))
    :in_tray(page) => (:in_tray, describe_stored_page(practice, page))
  }
}

pub fn letter(practice: Practice, checked: Checklist) -> Text {
  "Dear {practice.spell(checked.client)},\n"
    + section("To prepare your tax return, we still need:", missing_items(practice, checked))
    + "\nPlease send what you have, and tell us if anything here doesn't apply this year.\n"
    + "\n{practice.spell(practice.preparer(checked.client))}\n"
}

fn section(heading: Str, items: [Text]) -> Text {
  if items.is_empty() { return "" }
  "\n{heading}\n{items.map(item => "  - {item}\n").join("")}"
}

fn missing_items(practice: Practice, checked: Checklist) -> List<Text> {
  owed.items(practice.lists.types, checked).map(item => describe_item(practice, item))
}

fn describe_item(practice: Practice, item: Item) -> Text {
  form = item.begun else return describe_need(practice, item.need)
  numbers = form.missing_numbers().map(number => "{number}")
  noun = if numbers.size == 1 { "page" } else { "pages" }
  "{noun} {numbers.join(", ")} of {describe_form(practice, form.id)}"
}

fn describe_need(practice: Practice, need: Need) -> Text {
  form = practice.spell(need.original)
  if need.issuer is some(issuer) { "{form} from {practice.spell(issuer)}" } else { form }
}

fn describe_form(practice: Practice, id: FormId) -> Text {
  "{practice.spell(id.form_type)} from {practice.spell(id.issuer)}"
}

fn describe_page(practice: Practice, label: Label) -> Text {
  "page {label.number} of {describe_form(practice, label.form)}"
}

fn describe_stored_page(practice: Practice, page: PageId) -> Text {
  label = practice.books.label(page) else panic("an account has only pages that have fields")
  describe_page_as(practice, page, label)
}

fn describe_page_as(practice: Practice, page: PageId, label: Label) -> Text {
  room: Room = if practice.books.ledger.places[page] is :unreadable(_) {
    :unreadable
  } else {
    :pages
  }

  "{describe_page(practice, label)} ({room.name}/{shelves.file_name(practice.books, page)})"
}

fn describe_owned_page(practice: Practice, label: Label) -> Text {
  "{practice.spell(label.form.client)}: {describe_page(practice, label)}"
}
