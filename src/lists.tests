import ./catalog { FormType }
import ./samples

fn parse_rows(rows: Str) -> Lists {
  parse(samples.forms_csv, "client,preparer,issuer,form\n{rows}")
}

test "a client's rows are gathered, and last year's correction calls only for the form" {
  parsed = parse_rows("Ann Lee,Pat,Acme,W-2\nANN  LEE,pat,acme,W-2c\nann lee,Pat,,Tax bill")
  expect parsed.clients.values() == [
    Client {
      preparer: Name("Pat"),
      listed: [
        Need { original: Name("W-2"), issuer: Name("Acme") },
        Need { original: Name("Tax bill"), issuer: none },
      ],
    },
  ]
  expect parsed.spellings.get(Name("ann lee")) == "Ann Lee"
}

test "a mistake names its list" {
  expect parse_rows("Ann,Pat,Acme,W-9") fails Mistake {
    message: "last-year.csv: W-9 isn't in forms.csv",
  }

  expect parse_rows("Ann,Pat,Acme,W-2\nAnn,Sam,Oak,K-1") fails Mistake {
    message: "last-year.csv: Ann has two preparers",
  }

  expect parse_rows(",Pat,Acme,W-2") fails e and e.message.starts_with("last-year.csv: ")
  expect parse("", "") fails e and e.message.starts_with("forms.csv: ")
}

// Returns the list with one heading mistyped. In `slip`, _ is the heading and ^ is its capitals.
fn mistype(list: Str, column: Int, slip: Str) -> Text {
  (header, some(rows)) = list.cut('\n') else panic("it has rows")
  var headings = header.split(',').map(heading => copy heading)
  headings[column] =
    slip.replace("_", headings[column]).replace("^", headings[column].upper_ascii())
  "{headings.join(",")}\n{rows}"
}

test "whichever heading is mistyped, the lists are refused and not misread" {
  column = each(0..4)
  slip = each("^", "_s", "the _", "_?", "")
  last_year = "client,preparer,issuer,form\nAnn,Pat,Acme,W-2"
  expect parse(mistype(samples.forms_csv, column, slip), last_year) fails Mistake { .. }
  expect parse(samples.forms_csv, mistype(last_year, column, slip)) fails Mistake { .. }
}

test "a list may have a spreadsheet's marks, a column of notes, or no use for a column" {
  forms = each(
    "\u{feff}form,pages,corrects,implies\r\nW-2,1,,\r\n,,,\r\n",
    "form, pages, notes, corrects, implies\nW-2, 1, wages, ,",
    "form,pages,corrects,implies,,\nW-2,1,,,,",
    "form, pages, corrects\nW-2,1,",
    "form,pages\nW-2,1",
  )
  expect parse(forms, "client,preparer,issuer,form").types.values()
    == [FormType { pages: 1, original: Name("W-2"), corrections: 0, implies: [] }]
}
