// Whole runs of the worker through kills, power cuts and a failing disk, and beside other commands.
import tasks
import server/scenarios { read_file, remove_file, run_command }
import ./scene { files_in, in_office, run, run_once, scan, status, texts_in }

with scenarios

test "whatever fails, no page is lost, and each file and letter goes out once" {
  set_time_limit(120s)
  in_office(() => {
    paper: List<Text> = ["Bo/Acme/W-2/1", "Bo/Elm/W-2/1", "Bo/Elm/W-2/1", "Bo/Elm/W-9/1"]
    scan("front", paper.map(text => text[..]))

    // The faults can kill a page's helper several times running, which mustn't use up its tries.
    _ = simulate(() => run_command("{run} --once --tries 100"))
    run_once()

    expect status().ends_with("4 pages: 2 in forms, 1 duplicate, 1 unreadable, 0 unread\n")
    expect texts_in("pages") == paper[..3] and texts_in("unreadable") == paper[3..]
    expect texts_in("ready") == paper[..2] and files_in("ready").size == 3
    expect texts_in("requests") is [letter] and letter.starts_with("Dear Ann")
    expect files_in("scanners").is_empty() and files_in("staging").is_empty()
  })
}

test "whatever fails, corrections bring one new file and one new letter" {
  set_time_limit(120s)
  in_office(() => {
    scan("front", ["Bo/Acme/W-2/1", "Bo/Elm/W-2/1"])
    run_once()
    for name in files_in("ready") { remove_file("o/ready/{name}") }
    scan("front", ["Bo/Acme/W-2c/1", "Ann/Oak/K-1 amended/1"])
    scan("back", ["Bo/Elm/W-2c/1"])

    _ = simulate(() => run_command("{run} --once --tries 100"))
    run_once()

    expect status().ends_with("5 pages: 5 in forms, 0 duplicate, 0 unreadable, 0 unread\n")
    expect texts_in("ready/sam/0003-bo") + texts_in("ready/sam/0004-bo")
      == ["Bo/Acme/W-2c/1", "Bo/Elm/W-2c/1"]
    expect files_in("ready") is [_, _, cover]
      and read_file("o/ready/{cover}") is some(text)
      and text.contains("This replaces")
    expect files_in("requests") is ["0001-ann.txt", second]
      and read_file("o/requests/{second}") is some(letter)
      and letter.contains("  - page 2 of K-1 amended from Oak\n")
    expect files_in("scanners").is_empty() and files_in("staging").is_empty()
  })
}

test "people can wait and waive while the worker runs" {
  in_office(() => {
    scan("front", ["Bo/Acme/W-2/1", "Ann/Acme/W-2/1"])
    commands: List<Text> = [
      "{run} --once",
      "wait o Bo Sam",
      "waive o Ann K-1",
      "waive o Bo W-2 --issuer Elm",
    ]
    results = simulate(only: [], () => tasks.map(commands, command => run_command(command)))
    expect results.all(result => result.exit_code == 0)
    run_once()
    expect texts_in("ready/pat") == ["Ann/Acme/W-2/1"]
      and texts_in("ready/sam") == ["Bo/Acme/W-2/1"]
  })
}
