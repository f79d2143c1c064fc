// One run of the worker on two drawn stacks of Ann's paper, against a small model of its own.
import server/scenarios { run_command }
import ./scene { in_office, run_once, scan, status, texts_in }

with scenarios

// Ann's list has the families "W-2" and "K-1".
table Paper      | family: Str | edition: Int | text: Str {
  w2             | "W-2"       | 0            | "Ann/Acme/W-2/1"
  w2c            | "W-2"       | 1            | "Ann/Acme/W-2c/1"
  k1_first       | "K-1"       | 0            | "Ann/Oak/K-1/1"
  k1_second      | "K-1"       | 0            | "Ann/Oak/K-1/2"
  amended_first  | "K-1"       | 1            | "Ann/Oak/K-1 amended/1"
  amended_second | "K-1"       | 1            | "Ann/Oak/K-1 amended/2"
  payout         | "1099-SA"   | 0            | "Ann/Bank/1099-SA/1"
  deposits       | "5498-SA"   | 0            | "Ann/Bank/5498-SA/1"
  menu           | ""          | 0            | "a lunch menu"
}

// Returns the families of forms that Ann still owes, and the pages that her file should have.
fn model(scanned: [Paper], is_k1_waived: Bool) -> (List<Text>, List<Text>) {
  has_come_whole = scanned.has(:k1_first) and scanned.has(:k1_second)
  is_k1_excused = is_k1_waived and not has_come_whole
  var owed = List<Text>(), file = List<Text>()
  for family in ["W-2", "K-1", "1099-SA", "5498-SA"] {
    latest = scanned.filter(paper => paper.family == family).map(paper => paper.edition).max()
    wanted = Paper.all.filter(paper => paper.family == family and paper.edition == latest)
    is_expected = family is "W-2" | "K-1"
      or latest is not none
      or (family == "5498-SA" and scanned.has(:payout))
    if latest is not none and wanted.all(paper => scanned.has(paper)) {
      for paper in wanted { file.push(paper.text) }
    } else if is_expected and not (family == "K-1" and is_k1_excused) {
      owed.push(family)
    }
  }

  (owed, file.sorted())
}

type Stack = List<Paper> where it.size <= 6

test "the worker agrees with a plain model" (front: Stack, back: Stack, is_k1_waived: Bool) {
  scanned = front + back
  (owed, file) = model(scanned, is_k1_waived)
  unreadable = scanned.count(paper => paper is :menu)
  filed = Paper.all.count(paper => paper is not :menu and scanned.has(paper))
  duplicates = scanned.size - filed - unreadable

  in_office(() => {
    if is_k1_waived { expect run_command("waive o Ann K-1").exit_code == 0 }
    scan("front", front.map(paper => paper.text))
    scan("back", back.map(paper => paper.text))
    run_once("--tries 1")

    expect status()
      .ends_with(": {filed} in forms, {duplicates} duplicate, {unreadable} unreadable, 0 unread\n")
    expect texts_in("ready") == if owed.is_empty() { file } else { [] }
    letters = texts_in("requests").filter(letter => letter.starts_with("Dear Ann"))
    expect letters.size == if owed.is_empty() { 0 } else { 1 }
    for letter in letters {
      expect letter.count("  - ") == owed.size and owed.all(family => letter.contains(family))
    }
  })
}
