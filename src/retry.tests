// How `retry` has the tray's failed pages read again.
import tasks
import server/scenarios { CommandResult, check_all_or_nothing, check_concurrent, main_host }
import server/scenarios { read_file, remove_file, run_command, start_command, wait, write_file }
import ./journal { Journal }
import ./scene { files_in, in_office, moved, run, run_once, scan, status }

with scenarios

// The reader has failed on both of Bo's pages, which are in the tray.
fn after_outage(scene: fn()) {
  in_office(() => {
    scan("a", ["torn", "torn"])
    run_once("--tries 1")
    write_file("o/unreadable/000000.png", "Bo/Acme/W-2/1")
    write_file("o/unreadable/000001.png", "Bo/Elm/W-2/1")
    scene()
  })
}

const both: List<Text> = ["000000.png", "000001.png"]

// Leaves what a retry does if it's killed before it moves a file.
fn record_a_retry() {
  main_host().run_function(() => {
    var log = Journal.open("o/journal")
    log.record([:sent_back(0), :sent_back(1)])
  })
}

test "pages that are sent back are read under the same names, and counted once" {
  after_outage(() => {
    expect run_command("retry o") == CommandResult {
      stdout: """
        PAGE        SCANNED AS  PLACE   WHAT
        000000.png  a/000.png   unread
        000001.png  a/001.png   unread

        """,
    }

    expect files_in("unreadable").is_empty() and files_in("pages") == both
    expect run_command("retry o") == CommandResult { stdout: "PAGE  SCANNED AS  PLACE  WHAT\n" }
    run_once()
    expect status().ends_with("2 pages: 2 in forms, 0 duplicate, 0 unreadable, 0 unread\n")
    expect files_in("ready/sam").size == 3
  })
}

test "just the pages with no usable answer are sent back, as often as they fail" {
  in_office(() => {
    good = "Bo/Acme/W-2/1"
    scan("a", ["torn", "smudged", "doodle", "Bo/Fund/W-9/1", "blank", good, good, good])
    run_once("--tries 1 --readers 1")
    for page in ["000004.png", "000007.png"] { _ = moved("refile o {page} --tray") }
    before = (moved("pages o"), files_in("unreadable"))
    for _ in 0..2 {
      expect moved("retry o") == ["000000.png unread", "000001.png unread", "000002.png unread"]
      expect files_in("unreadable") == ["000003.png", "000004.png", "000007.png"]
      run_once("--tries 1")
      expect (moved("pages o"), files_in("unreadable")) == before
    }
  })
}

test "a page whose file was moved back to a scanner stays in the tray" {
  after_outage(() => {
    remove_file("o/unreadable/000000.png")
    scan("a", ["Bo/Acme/W-2/1"])
    expect moved("retry o") == ["000001.png unread"]
    run_once()
    expect status().ends_with("3 pages: 2 in forms, 0 duplicate, 1 unreadable, 0 unread\n")
  })
}

test "any command moves the files of a retry that was killed first" {
  after_outage(() => {
    record_a_retry()
    expect run_command(each("status o", "retry o", "{run} --once")).exit_code == 0
    expect files_in("unreadable").is_empty() and files_in("pages") == both
  })
}

test "a page that was sent back and has lost its file doesn't take a new scan of the same name" {
  after_outage(() => {
    record_a_retry()
    remove_file("o/unreadable/000000.png")
    scan("a", ["Ann/Acme/W-2/1"])
    run_once()
    expect moved("pages o") == [
      "000000.png unreadable someone removed its file",
      "000001.png form Bo: page 1 of W-2 from Elm",
      "000002.png form Ann: page 1 of W-2 from Acme",
    ]
  })
}

test "a retry that a restored journal doesn't know is undone for the pages' files too" {
  after_outage(() => {
    backup = read_file("o/journal") else panic("the worker wrote it")
    _ = moved("retry o")
    write_file("o/journal", backup)
    run_once()
    expect files_in("unreadable") == both and moved("retry o").size == 2
  })
}

test "whatever fails, pages and their files are sent back wholly or not at all" {
  set_time_limit(120s)
  after_outage(() => check_all_or_nothing("retry o", reads: ["pages o"], ignored_files: [
    "o/journal",
  ]))
}

test "a retry and another command act as if one ran after the other" {
  set_time_limit(120s)
  other = each(
    "retry o",
    "refile o 000001.png --tray",
    "refile o 000001.png --client Bo --issuer Elm --form W-2 --page 1",
  )
  after_outage(() => check_concurrent("retry o", other))
}

fn reads() -> Int { Exec.calls.count(call => call[0] == "ocr") }

test "a running worker gives a page all its tries, each time that it's sent back" {
  in_office(() => {
    scan("a", ["torn"])
    _ = start_command(run)
    for round in 1..=3 {
      wait(2m)
      expect reads() == 3 * round and files_in("unreadable") == ["000000.png"]
      expect moved("retry o") == ["000000.png unread"]
    }
  })
}

test "a running worker reads pages that were sent back once each, even if the retry was killed" {
  is_killed = each(false, true)
  after_outage(() => {
    _ = start_command(run)
    wait(each(0s, 10s))
    if is_killed { record_a_retry() } else { _ = moved("retry o") }
    wait(1m)
    expect reads() == 4 and files_in("unreadable").is_empty() and files_in("ready/sam").size == 3
  })
}

test "nobody is asked for a page that's sent back just as their letter comes due" {
  set_time_limit(120s)
  in_office(() => {
    scan("a", ["torn"])
    _ = start_command("{run} --tries 1 --ask-after 1m")
    wait(58s)
    write_file("o/unreadable/000000.png", "Bo/Acme/W-2/1")
    _ = moved("retry o")
    wait(2m)
    expect files_in("requests").filter(name => name.ends_with("-bo.txt")) is [letter]
      and read_file("o/requests/{letter}") is some(text)
      and not text.contains("Acme")
  })
}

test "people can retry while the worker starts, and while it puts the same pages in the tray" {
  set_time_limit(120s)
  delay = each(0s, 5s)
  after_outage(() => {
    write_file("o/unreadable/000001.png", "doodle")
    if delay > 0s { _ = moved("retry o") }
    commands: List<(Duration, Text)> = [
      (0s, "{run} --once"),
      (delay, "retry o"),
      (delay, "retry o"),
    ]
    results = simulate(only: [], () => tasks.map(commands, ((after, command)) => {
      wait(after)
      run_command(command)
    }))

    expect results.all(result => result.exit_code == 0)
    run_once()
    sent_back = results.sum(result => result.stdout.count("unread"))
      + if delay > 0s { 2 } else { 0 }
    expect reads() == 2 + sent_back
    expect files_in("pages") == ["000000.png"] and files_in("unreadable") == ["000001.png"]
    expect status().ends_with("2 pages: 1 in forms, 0 duplicate, 1 unreadable, 0 unread\n")
  })
}

test "after an outage has stopped the worker, a retry and a restart are enough" {
  in_office(() => {
    scan("a", List.filled(10, "Bo/Acme/W-2/1") + ["Bo/Elm/W-2/1", "Bo/Elm/W-2/1"])
    expect run_command("{run} --once --timeout 1s").exit_code == 1 and moved("retry o").size == 10
    run_once()
    expect status().ends_with("12 pages: 2 in forms, 10 duplicate, 0 unreadable, 0 unread\n")
    expect files_in("requests").all(name => name.ends_with("-ann.txt"))
  })
}
