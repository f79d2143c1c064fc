// How the running worker gets pages read.
import exec
import server/scenarios { becomes_true, read_file, run_command, start_command, wait }
import ./scene { files_in, in_office, run, run_once, scan, status }

with scenarios

test "each page goes to a form, the duplicate list or the tray" {
  in_office(() => {
    scan("front", ["Ann/Oak/K-1/2", "smudged", "Ann/Oak/K-1/3", "Cy/Acme/W-2/1"])
    scan("back", ["ANN/oak/k-1/2", "a lunch menu", "Bo/Acme/W-9/1", "Bo/Acme/W-2/0"])
    run_once()
    expect status() == """
      CLIENT  PREPARER  FILE
      Ann     Pat       missing W-2 from Acme; page 1 of K-1 from Oak (1 in the tray)
      Bo      Sam       missing W-2 from Acme; W-2 from Elm (2 in the tray)
      Cy      -         held: not in last-year.csv

      8 pages: 2 in forms, 1 duplicate, 5 unreadable, 0 unread

      """
    expect files_in("scanners").is_empty() and files_in("unreadable").size == 5
    expect read_file("o/unreadable/000001.png") == "smudged"
  })
}

test "readers work side by side, and one that hangs holds up no other" {
  in_office(() => {
    scan("front", ["smudged", "Ann/Oak/K-1/1", "Ann/Oak/K-1/2", "Bo/Elm/W-2/1"])
    _ = start_command("{run} --readers 3")
    wait(10s)
    expect status().ends_with("2 in forms, 0 duplicate, 0 unreadable, 2 unread\n")
  })
}

test "a page that times out gets all of its tries" {
  in_office(() => {
    scan("front", ["smudged"])
    run_once("--tries 4 --timeout 10s")
    expect Exec.calls.count(call => call[0] == "ocr") == 4
  })
}

test "a scanner may use a name again, and a stopped worker's pages are read by the next" {
  in_office(() => {
    worker = start_command(run)
    scan("front", ["Ann/Oak/K-1/1"])
    expect becomes_true(10s, () => files_in("scanners").is_empty())
    scan("front", ["Ann/Oak/K-1/2"])
    worker.signal(each(:term, :kill))
    expect worker.wait_for_exit(5s) is not none and worker.stderr() == ""
    run_once()
    expect status().ends_with("2 pages: 2 in forms, 0 duplicate, 0 unreadable, 0 unread\n")
  })
}

test "a missing helper stops the worker, and spoils no page" {
  in_office(() => {
    scan("front", ["Ann/Oak/K-1/1"])
    Exec.register("ocr", exec.Script { runnable: false })
    result = run_command(run)
    expect result.exit_code == 1 and result.stderr.contains("can't run the reader")
    expect status().ends_with("0 unreadable, 1 unread\n")
  })
}

test "a second worker refuses to start" {
  in_office(() => {
    _ = start_command(run)
    wait(1s)
    expect run_command(run).stderr == "intake: another worker is running in this office\n"
  })
}

test "the listing says where each page went" {
  in_office(() => {
    scan("front", ["Bo/Elm/W-2/1", "Bo/Elm/W-2c/1", "bo/elm/w-2c/1", "Bo/Elm/W-9/1"])
    run_once("--readers 1")
    expect run_command("pages o").stdout == """
      PAGE        SCANNED AS     PLACE       WHAT
      000000.png  front/000.png  form        Bo: page 1 of W-2 from Elm (replaced)
      000001.png  front/001.png  form        Bo: page 1 of W-2c from Elm
      000002.png  front/002.png  duplicate   Bo: page 1 of W-2c from Elm
      000003.png  front/003.png  unreadable  forms.csv has no page 1 of W-9

      """
    duplicates = run_command("pages o --only duplicate").stdout
    expect duplicates.lines() is [_, row] and row.starts_with("000002.png")
  })
}
