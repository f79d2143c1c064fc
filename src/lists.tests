import ./samples

fn parse_rows(rows: Str) -> Lists {
  parse(samples.forms_csv, "client,preparer,issuer,form\n{rows}")
}

test "a client's rows are gathered, and last year's correction calls only for the form" {
  parsed = parse_rows("Ann Lee,Pat,Acme,W-2\nANN  LEE,pat,acme,W-2c\nann lee,Pat,,Tax bill")
  expect parsed.clients.values() == [
    Client {
      preparer: Name("Pat"),
      listed: [
        Need { original: Name("W-2"), issuer: Name("Acme") },
        Need { original: Name("Tax bill"), issuer: none },
      ],
    },
  ]
  expect parsed.spellings.get(Name("ann lee")) == "Ann Lee"
}

test "a mistake names its list" {
  expect parse_rows("Ann,Pat,Acme,W-9") fails Mistake {
    message: "last-year.csv: W-9 isn't in forms.csv",
  }

  expect parse_rows("Ann,Pat,Acme,W-2\nAnn,Sam,Oak,K-1") fails Mistake {
    message: "last-year.csv: Ann has two preparers",
  }

  expect parse_rows(",Pat,Acme,W-2") fails e and e.message.starts_with("last-year.csv: ")
  expect parse("", "") fails e and e.message.starts_with("forms.csv: ")
}
