fn parse_rows(rows: Str) -> Catalog {
  var spellings = Spellings()
  parse("form,pages,corrects,implies\n{rows}", edit spellings)
}

test "a correction is an edition of its original, and implies what that does" {
  types = parse_rows("C,3,b,\nB,2,A,\nA,1,,X; Yc from anyone\nX,1,,\nY,1,,\nYc,1,Y,")
  expect types[Name("C")] == FormType {
    pages: 3,
    original: Name("A"),
    corrections: 2,
    implies: [
      Implication { original: Name("X"), from_anyone: false },
      Implication { original: Name("Y"), from_anyone: true },
    ],
  }
}

test "forms may imply each other" { expect parse_rows("A,1,,B\nB,1,,A").size == 2 }

test "a catalog that leaves a form in doubt is refused" {
  expect parse_rows("A,1,,\na,2,,") fails Mistake { message: "a is listed twice" }
  expect parse_rows("A,1,,\nB,1,A,\nC,1,A,") fails Mistake { message: "two forms correct A" }
  expect parse_rows("A,1,B,\nB,1,A,") fails Mistake { message: "A corrects itself" }
  expect parse_rows("A,1,B,") fails Mistake { message: "B has no row of its own" }
  expect parse_rows("A,1,,B") fails Mistake { message: "B has no row of its own" }
  expect parse_rows(each("A,0,,", "A,10001,,", "A,many,,", " ,1,,")) fails Mistake { .. }
}

test "a mistyped heading is refused, since its corrections would pass for forms of their own" {
  var spellings = Spellings()
  expect parse("form,pages,Corrects,implies\nW-2,1,,\nW-2c,1,W-2,", edit spellings) fails Mistake {
    ..,
  }
}
