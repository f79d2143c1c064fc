// How complete files reach their preparers.
import server/scenarios { becomes_true, read_file, run_command, start_command, wait, write_file }
import ./scene { files_in, in_office, run, run_once, scan, status }

with scenarios

const anns_paper: [Str] = ["Ann/Acme/W-2/1", "Ann/Oak/K-1/2", "Ann/Oak/K-1/1"]

fn pages_in(handover: Str) -> List<Text> {
  names = files_in("ready/{handover}").filter(name => not name.ends_with("cover.txt"))
  names.filter_map(name => read_file("o/ready/{handover}/{name}"))
}

test "a complete file is handed over once, with its corrections" {
  in_office(() => {
    scan("front", anns_paper + ["Ann/Acme/W-2c/1", "Ann/Oak/K-1/1", "Bo/Elm/W-2/1", "Cy/Elm/W-2/1"])
    run_once("--readers 7")
    run_once()
    expect files_in("ready") == [
      "pat/0001-ann/01-k-1-oak-p01.png",
      "pat/0001-ann/01-k-1-oak-p02.png",
      "pat/0001-ann/02-w-2c-acme-p01.png",
      "pat/0001-ann/cover.txt",
    ]
    expect pages_in("pat/0001-ann") == ["Ann/Oak/K-1/1", "Ann/Oak/K-1/2", "Ann/Acme/W-2c/1"]
    expect read_file("o/ready/pat/0001-ann/cover.txt") == """
      Tax file of Ann, for Pat

      Forms:
        - K-1 from Oak
        - W-2c from Acme

      Set aside as duplicates:
        - page 1 of K-1 from Oak (pages/000004.png)

      """
  })
}

test "a late correction reopens a file, which goes out again when that's whole" {
  in_office(() => {
    scan("front", anns_paper)
    run_once()
    scan("back", ["Ann/Oak/K-1 amended/2"])
    run_once()
    expect status().contains("missing page 1 of K-1 amended from Oak")
    expect files_in("ready")[4..] == ["pat/0004-ann-notice.txt"]

    scan("front", ["Ann/Oak/K-1 amended/1"])
    run_once()
    expect pages_in("pat/0005-ann")
      == ["Ann/Acme/W-2/1", "Ann/Oak/K-1 amended/1", "Ann/Oak/K-1 amended/2"]
    expect read_file("o/ready/pat/0005-ann/cover.txt") is some(cover)
      and cover.contains("This replaces")
  })
}

test "a running worker hears of a waiver, and hands the file to whoever is waiting" {
  in_office(() => {
    _ = start_command(run)
    scan("front", ["Bo/Elm/W-2/1"])
    expect run_command("wait o Bo Kim").exit_code == 0
    wait(1m)
    expect files_in("ready").is_empty()

    expect run_command("waive o Bo W-2").exit_code == 0
    expect becomes_true(3s, () => pages_in("kim/0001-bo") == ["Bo/Elm/W-2/1"])
    expect read_file("o/ready/kim/0001-bo/cover.txt") is some(cover)
      and cover.ends_with("Waived:\n  - W-2 from Acme\n")
    expect not status().contains("waiting")
  })
}

test "a waiver ends when its form comes whole, so half of a correction holds the file" {
  in_office(() => {
    expect run_command("waive o Ann K-1").exit_code == 0
    scan("front", anns_paper)
    run_once()
    scan("front", ["Ann/Oak/K-1 amended/1"])
    run_once()
    expect files_in("ready")[4..] == ["pat/0004-ann-notice.txt"]
    expect pages_in("pat/0001-ann").size == 3
    expect read_file("o/requests/0003-ann.txt") is some(letter)
      and letter.contains("need:\n  - page 2 of K-1 amended from Oak\n\n")

    // The correction can be waived in its turn, though the original is whole.
    expect run_command("waive o Ann K-1").exit_code == 0
    run_once()
    expect pages_in("pat/0005-ann") == ["Ann/Acme/W-2/1"]
  })
}

test "a cover lists the pages that are held for a waived form, of every edition" {
  in_office(() => {
    scan("front", anns_paper + ["Ann/Oak/K-1 amended/1", "Ann/Oak/K-1/1", "Ann/Acme/W-2c/1"])
    scan("back", ["Ann/Elm/K-1/1", "Ann/Elm/K-1/2"])
    run_once("--readers 1")
    expect run_command("waive o Ann K-1").exit_code == 0
    run_once()
    expect pages_in("pat") == ["Ann/Acme/W-2c/1", "Ann/Elm/K-1/1", "Ann/Elm/K-1/2"]
    expect read_file("o/ready/pat/0003-ann/cover.txt") == """
      Tax file of Ann, for Pat

      Forms:
        - W-2c from Acme
        - K-1 from Elm

      Waived:
        - K-1 from Oak

      Held for waived forms:
        - page 2 of K-1 from Oak (pages/000001.png)
        - page 1 of K-1 from Oak (pages/000002.png)
        - page 1 of K-1 amended from Oak (pages/000003.png)

      Set aside as duplicates:
        - page 1 of K-1 from Oak (pages/000004.png)

      """
  })
}

test "waiving one issuer's form doesn't waive the one that may come from anyone" {
  in_office(() => {
    write_file("o/last-year.csv", "client,preparer,issuer,form\nAnn,Pat,Town,Tax bill")
    scan("front", ["Ann/Bank/1098/1"])
    run_once()
    expect run_command("waive o Ann 'Tax bill' --issuer Town").exit_code == 0
    run_once()
    expect files_in("ready").is_empty() and status().contains("missing Tax bill\n")

    scan("front", ["Ann/City/Tax bill/1", "Ann/City/Tax bill/2"])
    run_once()
    expect pages_in("pat").size == 3
  })
}

test "a file waits for the rest of its stack to be read" {
  in_office(() => {
    scan("front", anns_paper + ["blank", "Ann/Acme/W-2c/1"])
    run_once("--readers 1 --tries 1")
    expect pages_in("pat") == ["Ann/Oak/K-1/1", "Ann/Oak/K-1/2", "Ann/Acme/W-2c/1"]
  })
}

test "a file waits for a scanner that's slower than the readers" {
  in_office(() => {
    _ = start_command(run)
    scan("front", anns_paper)
    wait(12s)
    scan("front", ["Ann/Acme/W-2c/1"])
    wait(20s)
    expect pages_in("pat") == ["Ann/Oak/K-1/1", "Ann/Oak/K-1/2", "Ann/Acme/W-2c/1"]
  })
}

test "a file that's in no hurry waits for the pages that were there, but not for later ones" {
  in_office(() => {
    scan("front", anns_paper + ["Bo/Elm/W-2/1"])
    scan("back", ["Cy/Elm/W-2/1", "Ann/Acme/W-2c/1", "Cy/Oak/W-2/1"])
    _ = start_command("{run} --readers 1")
    wait(25s)
    scan("side", ["smudged"])
    wait(20s)
    expect pages_in("pat") == ["Ann/Oak/K-1/1", "Ann/Oak/K-1/2", "Ann/Acme/W-2c/1"]
  })
}

test "a file that's in no hurry waits for the pages that are lying in a scanner's folder" {
  in_office(() => {
    scan("front", ["Ann/Acme/W-2/1", "Bo/Elm/W-2/1"])
    run_once()
    expect run_command("waive o Ann K-1").exit_code == 0
    scan(each("front", "back"), ["Ann/Acme/W-2c/1"])
    _ = start_command("{run} {each("--once", "")}")
    wait(1m)
    expect pages_in("pat") == ["Ann/Acme/W-2c/1"]
  })
}

test "a file that a waiver completes waits for a page that was scanned a moment before" {
  in_office(() => {
    scan("front", ["Ann/Acme/W-2/1", "Bo/Elm/W-2/1"])
    _ = start_command(run)
    wait(1m)
    scan("back", ["Ann/Acme/W-2c/1"])
    expect run_command("waive o Ann K-1").exit_code == 0
    wait(1m)
    expect pages_in("pat") == ["Ann/Acme/W-2c/1"]
  })
}

test "a scanner that never stops, or never finishes a page, can't hold a file for good" {
  in_office(() => {
    scan("front", anns_paper + ["Bo/Elm/W-2/1"])
    _ = start_command(run)
    for second in 0..30 {
      write_file("o/scanners/back/{second}.png", "Cy/Elm/W-2/1")
      write_file("o/scanners/side/endless.png", "Cy".repeat(second))
      wait(1s)
    }

    expect pages_in("pat").size == 3
  })
}

test "with --once, a page that another scanner never finishes doesn't hold an awaited file" {
  in_office(() => {
    expect run_command("wait o Ann Pat").exit_code == 0
    scan("front", anns_paper)
    _ = start_command("{run} --once")
    for second in 0..30 {
      write_file("o/scanners/side/endless.png", "Cy".repeat(second))
      wait(1s)
    }

    expect pages_in("pat").size == 3
  })
}

test "whatever another scanner does, a file goes out soon after its own stack has ended" {
  (options, is_awaited) = (each("", "--once"), each(false, true))
  (is_jammed, is_slow) = (each(false, true), each(false, true))
  in_office(() => {
    if is_awaited { expect run_command("wait o Ann Pat").exit_code == 0 }
    scan("front", anns_paper)
    _ = start_command("{run} --readers 20 {options}")
    for second in 0..40 {
      if is_slow and second == 12 { scan("front", ["Ann/Acme/W-2c/1"]) }
      if is_jammed {
        write_file("o/scanners/side/endless.png", "Cy".repeat(second))
      } else {
        write_file("o/scanners/side/{second}.png", "Cy/Elm/W-2/1")
      }

      wait(1s)
    }

    w2 = if is_slow { "Ann/Acme/W-2c/1" } else { "Ann/Acme/W-2/1" }
    expect pages_in("pat").sorted() == [w2, "Ann/Oak/K-1/1", "Ann/Oak/K-1/2"]
  })
}

test "after a restart, an awaited file waits for the rest of its stack to be taken in" {
  in_office(() => {
    expect run_command("wait o Ann Pat").exit_code == 0
    worker = start_command(run)
    scan("front", anns_paper)
    wait(10s)
    worker.signal(:kill)
    scan("front", ["Ann/Acme/W-2c/1"])
    wait(1m)
    _ = start_command(run)
    wait(1m)
    expect pages_in("pat") == ["Ann/Oak/K-1/1", "Ann/Oak/K-1/2", "Ann/Acme/W-2c/1"]
  })
}

test "an awaited file waits for the rest of its stack, even behind more than one round's pages" {
  in_office(() => {
    expect run_command("wait o Ann Pat").exit_code == 0
    worker = start_command(run)
    scan("front", anns_paper)
    wait(10s)
    worker.signal(:kill)
    scan("back", List.filled(200, "Cy/Elm/W-2/1"))
    scan("front", ["Ann/Acme/W-2c/1"])
    wait(1m)
    _ = start_command(run)
    wait(30s)
    expect pages_in("pat") == ["Ann/Oak/K-1/1", "Ann/Oak/K-1/2", "Ann/Acme/W-2c/1"]
  })
}

test "an awaited file waits for a slow page above its own" {
  in_office(() => {
    expect run_command("wait o Ann Pat").exit_code == 0
    scan("front", ["smudged"] + anns_paper)
    _ = start_command("{run} --tries 1")
    wait(55s)
    expect files_in("ready").is_empty()
    expect becomes_true(15s, () => pages_in("pat").size == 3)
  })
}

test "an awaited file doesn't wait for other clients' pages" {
  in_office(() => {
    expect run_command("wait o Ann Pat").exit_code == 0
    scan("front", anns_paper + ["Bo/Elm/W-2/1", "smudged"])
    scan("back", ["smudged"])
    _ = start_command(run)
    expect becomes_true(15s, () => pages_in("pat").size == 3)
  })
}
