// What the running worker sends a preparer when their file changes after its handover.
import server/scenarios { becomes_true, read_file, remove_file, run_command, start_command }
import server/scenarios { wait, write_file }
import ./pickup { take_deliveries }
import ./scene { files_in, in_office, last_year, run, run_once, scan, status }

with scenarios

// Ann's file is delivery 1, and Bo's letter is 2. Pat takes the file away.
fn after_handover(scene: fn()) {
  in_office(() => {
    scan("front", ["Ann/Acme/W-2/1", "Ann/Oak/K-1/1", "Ann/Oak/K-1/2", "Ann/Oak/K-1/2"])
    run_once()
    expect files_in("ready/pat/0001-ann").size == 4 and files_in("ready").size == 4
    for name in files_in("ready") { remove_file("o/ready/{name}") }
    scene()
  })
}

fn take_notices() -> List<Text> {
  take_deliveries(one => one.kind is :notice).map(one => one.body())
}

fn notices_after(pages: [Str]) -> List<Text> {
  scan("front", pages)
  run_once()
  take_notices()
}

test "half of a correction brings one notice, to the preparer who has the file" {
  after_handover(() => {
    expect run_command("wait o Ann Kim").exit_code == 0
    scan("front", ["Ann/Oak/K-1 amended/1"])
    expect run_command("{run} --once").stderr.contains("delivered ready/pat/0004-ann-notice.txt\n")
    run_once()
    expect files_in("ready") == ["pat/0004-ann-notice.txt"]
    expect read_file("o/ready/pat/0004-ann-notice.txt") == """
      Notice about the tax file of Ann, for Pat
      This is new since the file was handed over.

      Now missing:
        - page 2 of K-1 amended from Oak

      """
  })
}

test "a notice lists only what's new, under the cover's headings" {
  after_handover(() => {
    expect notices_after(["Ann/Acme/W-2/1", "Ann/Fund/W-9/1", "Ann/Elm/K-1/2"]) == [
      """
        Now missing:
          - page 1 of K-1 from Elm

        Set aside as duplicates:
          - page 1 of W-2 from Acme (pages/000004.png)

        In the tray:
          - page 1 of W-9 from Fund (unreadable/000005.png)
        """,
    ]

    expect run_command("waive o Ann K-1").exit_code == 0
    expect notices_after([]) == [
      """
        Waived:
          - K-1 from Elm

        Held for waived forms:
          - page 2 of K-1 from Elm (pages/000006.png)
        """,
    ]
    expect notices_after(["torn", "Bo/Fund/W-9/1"]).is_empty() and files_in("ready").is_empty()
  })
}

test "a form that lacks fewer pages isn't news, but half of a later edition is" {
  after_handover(() => {
    write_file("o/last-year.csv", "{last_year}\nAnn,Pat,Elm,K-1\nAnn,Pat,,Tax bill")
    expect notices_after([]) == ["Now missing:\n  - K-1 from Elm\n  - Tax bill"]
    expect notices_after(["Ann/Elm/K-1/1", "Ann/Town/Tax bill/2"]).is_empty()
    expect notices_after(["Ann/Elm/K-1 final/1"])
      == ["Now missing:\n  - page 2 of K-1 final from Elm"]
  })
}

test "a form that reopens a file after its waiver was told is news again" {
  (first, line, reopening) = each(
    ("Ann/Town/Tax bill/1", "page 2 of Tax bill from Town", ["Ann/Bank/1098/1"][..]),
    ("Ann/Elm/K-1 final/1", "page 2 of K-1 final from Elm", ["Ann/Elm/K-1/1", "Ann/Elm/K-1/2"][..]),
  )
  after_handover(() => {
    expect notices_after([first]) == ["Now missing:\n  - {line}"]
    expect run_command("waive o Ann '{first.split('/').list()[2]}'").exit_code == 0
    expect notices_after([]) is [notice] and notice.starts_with("Waived:")
    expect notices_after(reopening) == ["Now missing:\n  - {line}"]
  })
}

test "after another handover, a form that goes missing again is news again" {
  after_handover(() => {
    for issuer in ["Elm", "Ash"] {
      write_file("o/last-year.csv", "{last_year}\nAnn,Pat,,Tax bill")
      expect notices_after([]) == ["Now missing:\n  - Tax bill"]
      write_file("o/last-year.csv", last_year)
      expect notices_after(["Ann/{issuer}/W-2/1"]).is_empty()
    }
  })
}

fn succeed(command: Str) { expect run_command(command).exit_code == 0 }

// Runs the worker twice, and returns the covers that are ready. It expects no notice.
fn new_covers() -> List<Text> {
  for _ in 0..2 { expect notices_after([]).is_empty() }
  covers = files_in("ready").filter(name => name.ends_with("cover.txt"))
  covers.filter_map(name => read_file("o/ready/{name}"))
}

test "a file that's complete again is handed over again, even with the same pages" {
  after_handover(() => {
    expect notices_after([each("Ann/Elm/K-1/1", "Ann/Oak/K-1 amended/1")]).size == 1
    succeed("refile o 000004.png {each("--tray", "--client Bo")}")
    expect status().contains("Ann     Pat       complete\n")
    expect new_covers().size == 1 and files_in("ready/pat").size == 4
  })
}

test "a file is handed over again once the form that was called missing is off the list" {
  after_handover(() => {
    write_file("o/last-year.csv", "{last_year}\nAnn,Pat,,Tax bill")
    expect notices_after([]) == ["Now missing:\n  - Tax bill"]
    write_file("o/last-year.csv", last_year)
    expect new_covers().size == 1
  })
}

test "a file that's reopened and complete again before its preparer is told brings nothing" {
  after_handover(() => {
    expect notices_after(["Bo/Oak/K-1/1"]).is_empty()
    for client in ["Ann", "Bo"] { succeed("refile o 000004.png --client {client}") }
    expect new_covers().is_empty()
  })
}

test "a notice of waivers is enough if it answers the last of the forms that were called missing" {
  after_handover(() => {
    expect notices_after(["Ann/Elm/K-1/1", "Ann/Town/Tax bill/1"]).size == 1
    for form in ["K-1", "'Tax bill'"] {
      succeed("waive o Ann {form}")
      expect notices_after([]) is [notice] and notice.starts_with("Waived:")
      expect new_covers().is_empty()
    }
  })
}

test "a waiver doesn't answer for another form that was called missing" {
  (waive, refile) = ("waive o Ann K-1", "refile o 000005.png --tray")
  (first, second, notices) = each((waive, refile, 1), (refile, waive, 0))
  after_handover(() => {
    expect notices_after(["Ann/Elm/K-1/1", "Ann/Town/Tax bill/1"]).size == 1
    succeed(first)
    expect notices_after([]).size == notices and new_covers().is_empty()
    succeed(second)
    expect new_covers() is [cover] and cover.contains("Waived:\n  - K-1 from Elm\n")
  })
}

test "a second waiver of one form brings a new folder, since it would bring no notice" {
  after_handover(() => {
    expect notices_after(["Ann/Elm/K-1 final/1"]).size == 1
    succeed("waive o Ann K-1")
    expect notices_after([]).size == 1
    expect notices_after(["Ann/Elm/K-1/1", "Ann/Elm/K-1/2"]).size == 1
    succeed("waive o Ann K-1")
    expect new_covers().size == 1
  })
}

test "a preparer who was told of a missing form hears that it's complete, even if another gets it" {
  set_time_limit(120s)
  command = each("refile o 000004.png --tray", "waive o Ann K-1")
  after_handover(() => {
    expect notices_after(["Ann/Elm/K-1/1"]).size == 1
    succeed("wait o Ann Kim")
    succeed(command)
    _ = simulate(only: [:crash], () => run_command("{run} --once"))
    taken = take_notices()
    expect taken + notices_after([]) == ["Complete again:\n  - the file goes to Kim"]
    expect new_covers().size == 1 and files_in("ready/kim").size == 4
  })
}

test "a correction that comes whole in one stack brings a new folder and no notice" {
  top = each("torn", "Ann/Acme/W-2/1", "Ann/Fund/W-9/1")
  (options, gap) = each(("", 0s), ("", 12s), ("--once", 0s))
  after_handover(() => {
    scan("front", [top, "Ann/Oak/K-1 amended/1"])
    _ = start_command("{run} --readers 1 --tries 1 {options}")
    wait(gap)
    write_file("o/scanners/front/last.png", "Ann/Oak/K-1 amended/2")
    wait(1m)
    expect files_in("ready").size == 4 and files_in("ready/pat/0003-ann").size == 4
  })
}

test "several pages for the tray in one stack bring one notice" {
  after_handover(() => {
    scan("front", ["Ann/Fund/W-9/1", "Ann/Fund/W-9/2"])
    run_once("--readers 1")
    expect take_notices() is [notice] and notice.count("W-9 from Fund") == 2
  })
}

test "a notice doesn't wait for other clients' pages" {
  after_handover(() => {
    scan("front", ["Ann/Oak/K-1 amended/1", "Bo/Elm/W-2/1", "smudged"])
    scan("back", ["smudged"])
    _ = start_command(run)
    expect becomes_true(15s, () => files_in("ready") == ["pat/0003-ann-notice.txt"])
  })
}

const two_items = """
  Now missing:
    - page 2 of K-1 amended from Oak

  In the tray:
    - page 1 of W-9 from Fund (unreadable/000005.png)
  """

test "wherever the worker is killed, a notice goes out once, even if it's taken away at once" {
  set_time_limit(120s)
  after_handover(() => {
    scan("front", ["Ann/Oak/K-1 amended/1", "Ann/Fund/W-9/1"])
    _ = simulate(only: [:crash], () => run_command("{run} --once --tries 100"))
    taken = take_notices()
    expect taken + notices_after([]) == [two_items]
    expect files_in("ready").is_empty() and files_in("staging").is_empty()
  })
}

// A power cut during its move can leave a notice both in place and staged. If it's taken before the
// next run, that looks just like a move that was never made, so here it's taken only afterward.
test "whatever fails, a notice goes out once" {
  set_time_limit(120s)
  after_handover(() => {
    scan("front", ["Ann/Oak/K-1 amended/1", "Ann/Fund/W-9/1"])
    _ = simulate(() => run_command("{run} --once --tries 100"))
    expect notices_after([]) == [two_items] and notices_after([]).is_empty()
    expect files_in("ready").is_empty() and files_in("staging").is_empty()
  })
}
