// How `alias` gives pages another name.
import tasks
import server/scenarios { CommandResult, check_all_or_nothing, check_concurrent, read_file }
import server/scenarios { run_command, start_command, wait, write_file }
import ./scene { files_in, in_office, last_year, moved, run, run_once, scan, status }

with scenarios

fn after_reading(scene: fn()) {
  in_office(() => {
    scan("a", ["Annie/Acme/W-2/1", "ANNIE/Acme/W-2/1", "Annie/Oak Inc./K-1/1", "Annie/Elm/W-9/1"])
    run_once("--readers 1")
    scene()
  })
}

fn under(client: Str) -> List<Text> {
  [
    "000000.png form {client}: page 1 of W-2 from Acme",
    "000001.png duplicate {client}: page 1 of W-2 from Acme",
    "000002.png form {client}: page 1 of K-1 from Oak Inc.",
    "000003.png unreadable forms.csv has no page 1 of W-9",
  ]
}

test "an alias moves the pages earliest first, a new one moves them again, and one can undo it" {
  after_reading(() => {
    before = status()
    expect moved("alias o client annie ann") == under("Ann")
    expect status().contains("from Oak Inc. (1 in the tray)") and not status().contains("Annie")
    expect moved("alias o client Annie Ann").is_empty()
    expect moved("alias o client Annie Bo") == under("Bo")
    expect moved("alias o client Annie ANNIE") == under("Annie")
    expect status() == before and files_in("unreadable") == ["000003.png"]
  })
}

test "an alias leaves a field that a refile has set or dropped, but not the page's other fields" {
  after_reading(() => {
    _ = moved("refile o 000000.png --client Bo")
    _ = moved("refile o 000001.png --issuer 'Oak Inc.'")
    _ = moved("refile o 000002.png --client Bo")
    _ = moved("refile o 000003.png --tray")
    expect moved("alias o client Annie Ann") == ["000001.png form Ann: page 1 of W-2 from Oak Inc."]
    expect moved("alias o issuer 'Oak Inc.' Oak") == ["000002.png form Bo: page 1 of K-1 from Oak"]
  })
}

test "a waiver keeps its names, and ends if an alias makes its form whole" {
  in_office(() => {
    scan("a", ["Ann/Acme/W-2/1", "Ann/Oak Inc./K-1/1", "Ann/Oak Inc./K-1/2"])
    scan("b", ["Ann/Oak Inc./K-1 amended/1"])
    run_once()
    for issuer in ["Oak", "'Oak Inc.'"] {
      expect run_command("waive o Ann K-1 --issuer {issuer}").exit_code == 0
    }

    _ = moved("alias o issuer 'Oak Inc.' Oak")
    expect status().contains("missing page 2 of K-1 amended from Oak\n")
  })
}

test "an alias is refused if OTHER is in that column or NAME isn't, unless they're the same" {
  after_reading(() => {
    before = read_file("o/journal")
    for (arguments, why) in [
      ("client Bo Ann", `"Bo" is in the client`),
      ("client Annie Acme", `"Acme" isn't in the client`),
      ("issuer Elm Oak", `"Elm" is in the issuer`),
      ("issuer Annie Ann", `"Ann" isn't in the issuer`),
    ] {
      expect run_command("alias o {arguments}")
        == CommandResult { exit_code: 1, stderr: "intake: {why} column of last-year.csv\n" }
    }

    expect run_command("alias o form W2 W-2").exit_code == 2
    expect read_file("o/journal") == before
    for arguments in ["client Bo bo", "issuer Ash Ash", "issuer Bo Oak"] {
      expect moved("alias o {arguments}").is_empty()
    }
  })
}

test "whatever fails, an alias moves all of its pages or none" {
  after_reading(() => check_all_or_nothing("alias o client Annie Ann", reads: ["pages o"]))
}

test "an alias and a refile at once act as if one ran after the other" {
  set_time_limit(120s)
  after_reading(() => {
    check_concurrent("alias o client Annie Ann", "refile o 000000.png --tray", reads: ["pages o"])
  })
}

test "pages that are read later get the name too, and follow a new alias" {
  in_office(() => {
    _ = moved("alias o client Annie Bo")
    _ = moved("alias o issuer 'Oak Inc.' Oak")
    scan("a", ["annie/OAK INC./K-1/1", "Bo/Oak/K-1/1", "Annie/Oak Inc./W-9/1"])
    run_once("--readers 1")
    expect moved("pages o --only duplicate") == ["000001.png duplicate Bo: page 1 of K-1 from Oak"]
    expect status().contains("page 2 of K-1 from Oak (1 in the tray)")
    expect moved("alias o client Annie Ann") == [
      "000000.png form Ann: page 1 of K-1 from Oak",
      "000001.png form Bo: page 1 of K-1 from Oak",
      "000002.png unreadable forms.csv has no page 1 of W-9",
    ]
  })
}

test "whenever last-year.csv was saved, a later page gets its alias just if OTHER isn't in it" {
  (edited_after, is_added) = (1s * each(0..7), each(false, true))
  with_annie = "{last_year}\nAnnie,Pat,Acme,W-2"
  in_office(() => {
    _ = moved("alias o client Annie Ann")
    if not is_added { write_file("o/last-year.csv", with_annie) }
    _ = start_command(run)
    wait(5s)
    scan("a", ["Annie/Acme/W-2/1"])
    wait(edited_after + 500ms)
    write_file("o/last-year.csv", if is_added { with_annie } else { last_year })
    wait(15s)
    client = if is_added { "Annie" } else { "Ann" }
    expect moved("pages o") == ["000000.png form {client}: page 1 of W-2 from Acme"]
  })
}

test "an alias misses no page that the worker is reading meanwhile" {
  set_time_limit(120s)
  delay = each(7s, 8s)
  in_office(() => {
    scan("a", ["Bob/Acme/W-2/1", "Bob/Elm Inc./W-2/1"])
    commands: List<(Duration, Text)> = [
      (0s, "{run} --once"),
      (delay, "alias o client Bob Bo"),
      (delay, "alias o issuer 'Elm Inc.' Elm"),
    ]
    results = simulate(only: [], () => tasks.map(commands, ((after, command)) => {
      wait(after)
      run_command(command)
    }))

    expect results.all(result => result.exit_code == 0)
    expect moved("pages o") == [
      "000000.png form Bo: page 1 of W-2 from Acme",
      "000001.png form Bo: page 1 of W-2 from Elm",
    ]
  })
}
