// How a preparer hears that a page they were handed has been moved.
import server/scenarios { run_command, write_file }
import ./pickup { take_ready }
import ./scene { in_office, moved, run_once, scan }

with scenarios

// Sam has taken Bo's file away. Ann's isn't complete.
fn after_handover(scene: fn()) {
  in_office(() => {
    write_file("o/last-year.csv", "client,preparer,issuer,form\nBo,Sam,,W-2\nAnn,Pat,Oak,K-1")
    scan("a", ["Bo/Acme/W-2/1", "Bo/Oak/K-1/1", "Bo/Oak/K-1/2"])
    expect papers_after([]).size == 1
    scene()
  })
}

// Refiles pages, runs the worker, and takes away what's ready.
fn papers_after(refiles: [Str]) -> List<Text> {
  for arguments in refiles { _ = moved("refile o {arguments}") }
  run_once("--readers 1")
  take_ready()
}

const both_forms = "sam: Forms: - W-2 from Acme - K-1 from Oak"
const withdrawn = "Withdrawn: - page 1 of K-1 from Oak"
const reopened = "sam: Now missing: - page 1 of K-1 from Oak {withdrawn}"

test "a notice says what a withdrawn page was and where it's kept, and so does the next cover" {
  (how, room) = each(("--client Ann", "pages"), ("--tray", "unreadable"))
  after_handover(() => {
    expect papers_after(["000001.png {how}"]) == ["{reopened} ({room}/000001.png)"]
    expect papers_after([]).is_empty()
    scan("a", ["Bo/Oak/K-1/1"])
    expect papers_after([]) == ["{both_forms} {withdrawn} ({room}/000001.png)"]
    expect papers_after([]).is_empty()
  })
}

test "a file with the same pages in other slots is handed over again, each time" {
  after_handover(() => {
    for (one, other) in [("000001.png", "000002.png"), ("000002.png", "000001.png")] {
      expect papers_after(["{one} --page 2", "{other} --page 1"])
        == ["{both_forms} {withdrawn} (pages/{one}) - page 2 of K-1 from Oak (pages/{other})"]
    }
  })
}

test "a page that a cover withdrew is news if it's withdrawn from the new file too" {
  after_handover(() => {
    expect papers_after(["000000.png --issuer Elm"]).size == 1
    expect papers_after(["000000.png --client Ann"])
      == ["sam: Now missing: - W-2 Withdrawn: - page 1 of W-2 from Elm (pages/000000.png)"]
  })
}

test "a move that's undone brings the file again only if the preparer was told of it" {
  after_handover(() => {
    expect papers_after(["000000.png --client Ann", "000000.png --client Bo"]).is_empty()
    expect papers_after(["000001.png --client Ann"]) == ["{reopened} (pages/000001.png)"]
    expect papers_after(["000001.png --client Bo"])
      == ["sam: Forms: - K-1 from Oak - W-2 from Acme"]
    expect papers_after([]).is_empty()
  })
}

test "a duplicate is news again once it's the duplicate of another page, but not once it's back" {
  after_handover(() => {
    scan("a", ["Bo/Oak/K-1/1"])
    for (number, refiles) in [(1, List<Str>()), (2, ["000003.png --page 2"])] {
      expect papers_after(refiles)
        == ["sam: Set aside as duplicates: - page {number} of K-1 from Oak (pages/000003.png)"]
    }

    expect papers_after(["000003.png --page 1"]).is_empty()
  })
}

test "a page that comes back as its slot's duplicate is withdrawn" {
  after_handover(() => {
    scan("a", ["Bo/Oak/K-1/1"])
    _ = papers_after([])
    duplicate = "Set aside as duplicates: - page 1 of K-1 from Oak (pages/000001.png)"
    expect papers_after(["000001.png --client Ann", "000001.png --client Bo"])
      == ["{both_forms} {withdrawn} (pages/000001.png) {duplicate}"]
  })
}

test "the preparer who has a file hears of a withdrawal, even if it's due to another" {
  after_handover(() => {
    expect run_command("wait o Bo Kim").exit_code == 0
    reassigned = "Reassigned: - the file goes to Kim"
    line = "Withdrawn: - page 1 of W-2 from Acme (pages/000000.png)"
    expect papers_after(["000000.png --issuer Elm"])
      == ["sam: {reassigned} {line}", "kim: Forms: - K-1 from Oak - W-2 from Elm {line}"]
  })
}

test "one notice says that a file is complete for another preparer, and what's newly withdrawn" {
  after_handover(() => {
    expect papers_after(["000001.png --tray"]).size == 1
    expect run_command("wait o Bo Kim").exit_code == 0
    expect papers_after(["000002.png --tray"]) is [notice, file]
      and file.starts_with("kim: Forms:")
      and notice
        == "sam: Complete again: - the file goes to Kim"
          + " Withdrawn: - page 2 of K-1 from Oak (unreadable/000002.png)"
  })
}

test "the preparer who has a file hears of a withdrawal, even if its client has left the list" {
  after_handover(() => {
    write_file("o/last-year.csv", "client,preparer,issuer,form\nAnn,Pat,Oak,K-1")
    scan("a", ["Bo/Acme/W-2/1"])
    expect papers_after([]).is_empty()
    expect papers_after(["000001.png --client Ann"]) == ["sam: {withdrawn} (pages/000001.png)"]
    expect papers_after([]).is_empty()
  })
}
