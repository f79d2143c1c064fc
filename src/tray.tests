// How a page in the tray is shown with the file of the client that it names.
import server/scenarios { read_file, write_file }
import ./samples
import ./scene { files_in, in_office, run_once, scan, status }

with scenarios

fn row_of(client: Str) -> Text {
  status().lines().first_where(line => line.starts_with(client)) else panic("it has a row")
}

test "a page in the tray that names a client is on their cover, and doesn't hold their file" {
  in_office(() => {
    scan("front", ["Bo/Acme/W-2/1", "Bo/Elm/W-2/1", "bo/Fund/W-9/1", "doodle", "torn"])
    scan("back", ["Bo/Elm/W-2/2", "Ann/Fund/W-9/1"])
    run_once("--readers 1")
    expect read_file("o/ready/sam/0002-bo/cover.txt") == """
      Tax file of Bo, for Sam

      Forms:
        - W-2 from Acme
        - W-2 from Elm

      In the tray:
        - page 1 of W-9 from Fund (unreadable/000002.png)
        - page 2 of W-2 from Elm (unreadable/000005.png)

      """
    expect read_file("o/unreadable/000002.png") == "bo/Fund/W-9/1"
    expect status() == """
      CLIENT  PREPARER  FILE
      Ann     Pat       missing W-2 from Acme; K-1 from Oak (1 in the tray)
      Bo      Sam       handed over (2 in the tray)

      7 pages: 2 in forms, 0 duplicate, 5 unreadable, 0 unread

      """
  })
}

test "a page in the tray stops being shown once that very page is in a form" {
  (again, is_same) = each(
    ("BO/fund/w-9/1", true),
    ("Ann/Fund/W-9/1", false),
    ("Bo/Elm/W-9/1", false),
    ("Bo/Fund/W-2/1", false),
    ("Bo/Fund/W-9/2", false),
  )
  in_office(() => {
    scan("front", ["Bo/Fund/W-9/1", "Bo/Fund/W-9/1"])
    run_once()
    write_file("o/forms.csv", "{samples.forms_csv}\nW-9,2,,")
    scan("front", [again])
    run_once()
    expect row_of("Bo").ends_with("(2 in the tray)") == not is_same
    expect row_of("Bo").contains("tray") == not is_same
    expect status().ends_with("3 pages: 1 in forms, 0 duplicate, 2 unreadable, 0 unread\n")
  })
}

test "a form that's added to the list and scanned again leaves the tray off the next cover" {
  in_office(() => {
    scan("front", ["Bo/Acme/W-2/1", "Bo/Elm/W-2/1", "Bo/Fund/W-9/1"])
    run_once()
    expect row_of("Bo").ends_with("handed over (1 in the tray)")

    write_file("o/forms.csv", "{samples.forms_csv}\nW-9,1,,")
    scan("front", ["Bo/Fund/W-9/1"])
    run_once()
    expect row_of("Bo").ends_with("handed over") and files_in("unreadable").size == 1
    expect read_file("o/ready/sam/0003-bo/cover.txt") is some(cover)
      and cover.ends_with("  - W-2 from Elm\n  - W-9 from Fund\n")
  })
}

test "a page in the tray is counted even for a client who isn't on the list" {
  in_office(() => {
    scan("front", ["Cy/Fund/W-9/1"] + [each("torn", "Cy/Elm/W-2/1")])
    run_once()
    expect row_of("Cy") == "Cy      -         held: not in last-year.csv (1 in the tray)"
  })
}
