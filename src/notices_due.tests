// Which notice the books call for, with no worker, including after an older journal's handover.
import ./books { Books, Handover }
import ./checklist { Need }
import ./lists
import ./names { Name }
import ./notices { Notice, before_handover, news }
import ./practice { Practice }
import ./replay
import ./samples { add_read_page }

const last_year = "client,preparer,issuer,form\nAnn,Pat,Oak,K-1"

fn k1_from(issuer: Str) -> Need { Need { original: Name("K-1"), issuer: Name(issuer) } }

// Records a handover as an older journal has it, without its cover.
fn release_to(edit records: Books, preparer: Str) {
  handover = Handover { preparer: Name(preparer), pages: [0, 1] }
  replay.apply_line(edit records, [:released(Name("Ann"), handover)])
}

// Returns the books of a whole K-1, a duplicate and half of a waived form, just as they go to Kim.
fn released() -> Books {
  var records = Books()
  for number in [1, 2, 2] { add_read_page(edit records, "Ann", "Oak", "K-1", number) }
  add_read_page(edit records, "Ann", "Elm", "K-1", 1)
  records.apply(:waived(Name("Ann"), k1_from("Elm")))
  release_to(edit records, "Kim")
  records
}

fn news_in(records: Books) -> Notice? {
  current = lists.parse(samples.forms_csv, last_year)
  view = Practice { lists: current, books: records }
  news(view, view.checklist(Name("Ann")))
}

test "there's no news before a handover" { expect news_in(Books()) is none }

test "news is what the cover left out, until a notice has told it" {
  var records = released()
  records.apply(:covered(Name("Ann"), [:held(3), :duplicate(2)]))
  add_read_page(edit records, "Ann", "Oak", "K-1 amended", 1)
  notice = news_in(records) else panic("there's news")
  expect notice.preparer == Name("Kim") and notice.remarks == [:waived(k1_from("Elm"))]
  expect notice.missing is [item] and item.need == k1_from("Oak")

  records.apply(notice.event())
  expect news_in(records) is none
}

test "a cover that the journal doesn't record is taken to have listed waivers and duplicates" {
  var records = released()
  add_read_page(edit records, "Ann", "Oak", "K-1", 1)
  expect news_in(records) is some(notice)
    and notice.missing.is_empty()
    and notice.remarks == [:held(3), :duplicate(4)]
}

test "a page is withdrawn from a handover whose cover the journal doesn't record" {
  var records = released()
  records.apply(:put_in_tray(0))
  expect news_in(records) is some(notice) and notice.remarks == [:withdrawn(0), :held(3)]
}

test "after a notice that a file goes to another, it's still due, and a missing form is news" {
  var records = released()
  add_read_page(edit records, "Ann", "Oak", "K-1 amended", 1)
  records.apply((news_in(records) else panic("the file is reopened")).event())
  records.apply(:put_in_tray(4))
  notice = before_handover(records, Name("Ann"), Name("Pat")) else panic("Kim is waiting")
  expect notice.preparer == Name("Kim") and notice.remarks == [:complete(Name("Pat"))]

  records.apply(notice.event())
  expect before_handover(records, Name("Ann"), Name("Pat")) is none
  expect not records.has_handed_over(Name("Ann"), Handover { preparer: Name("Kim"), pages: [0, 1] })
  add_read_page(edit records, "Ann", "Oak", "K-1 amended", 1)
  expect news_in(records) is some(again) and again.missing.size == 1
}

test "a file that changed hands with no notice, as in an older journal, brings none" {
  var records = released()
  release_to(edit records, "Pat")
  expect before_handover(records, Name("Ann"), Name("Pat")) is none
  expect news_in(records)?.preparer == Name("Pat")
}
