// How `refile` moves a page and its file.
import tasks
import server/scenarios { CommandResult, check_all_or_nothing, check_concurrent, read_file }
import server/scenarios { main_host, remove_file, run_command, start_command, wait, write_file }
import ./books { Fields }
import ./journal { Journal }
import ./samples
import ./scene { files_in, in_office, moved, run, run_once, scan, status }

with scenarios

fn after_reading(scene: fn()) {
  in_office(() => {
    scan("a", ["Ann/Acme/W-2/1", "Ann/Acme/W-2/1", "Ann/Acme/W-2/1", "torn", "Cy/Fund/W-9/1"])
    run_once("--readers 1 --tries 1")
    scene()
  })
}

const out_of_tray = "refile o 000003.png --client bo --issuer Elm --form W-2 --page 1"

test "a page goes to its new slot or is a duplicate, and the earliest duplicate takes the old" {
  after_reading(() => {
    expect run_command("refile o 000000.png --client bo").stdout == """
      PAGE        SCANNED AS  PLACE  WHAT
      000000.png  a/000.png   form   Bo: page 1 of W-2 from Acme
      000001.png  a/001.png   form   Ann: page 1 of W-2 from Acme

      """
    expect moved("refile o 000000.png --client Ann")
      == ["000000.png duplicate Ann: page 1 of W-2 from Acme"]
    expect moved("refile o 000001.png --issuer ACME").is_empty()
    expect moved("refile o 000002.png --issuer 'New Fund' --form K-1 --page 2")
      == ["000002.png form Ann: page 2 of K-1 from New Fund"]
  })
}

test "what a page's old reading began, implied or replaced is undone" {
  in_office(() => {
    scan("a", ["Bo/Acme/W-2/1", "Bo/Elm/W-2/1", each("Bo/Acme/W-2c/1", "Bo/Oak/1098/1")])
    scan("b", ["Bo/Oak/K-1/1"])
    run_once()
    for page in ["000002", "000003"] { _ = moved("refile o {page}.png --client Ann") }
    run_once()
    expect files_in("ready").map(name => read_file("o/ready/{name}") else "")
      is ["Bo/Acme/W-2/1", "Bo/Elm/W-2/1", _]
  })
}

test "a page's file follows it into and out of the tray, and the tray drops its fields" {
  after_reading(() => {
    expect moved(out_of_tray) == ["000003.png form Bo: page 1 of W-2 from Elm"]
    expect read_file("o/pages/000003.png") == "torn" and files_in("unreadable") == ["000004.png"]
    for page in ["000003.png", "000004.png"] {
      expect moved("refile o {page} --tray") == ["{page} unreadable put there by hand"]
      expect run_command("refile o {page} --form W-2").exit_code == 1
    }

    expect read_file("o/unreadable/000003.png") == "torn" and files_in("pages").size == 3
    expect not status().contains("tray") and not status().contains("Cy")
  })
}

test "a page in the tray keeps the fields that it was read with, even a stranger's name" {
  after_reading(() => {
    write_file("o/forms.csv", "{samples.forms_csv}\nW-9,1,,")
    expect moved("refile o 000004.png") == ["000004.png form Cy: page 1 of W-9 from Fund"]
    expect status().contains("held: not in last-year.csv\n")
  })
}

test "a refusal says why, and changes nothing" {
  after_reading(() => {
    remove_file("o/pages/000002.png")
    write_file("o/unreadable/000001.png", "another scan")
    scan("a", ["smudged"])
    worker = start_command(run)
    wait(5s)
    worker.signal(:kill)
    before = (read_file("o/journal"), files_in("pages"), files_in("unreadable"))
    lacking = "that page has no fields, so give --client, --issuer, --form and --page"
    for (arguments, why) in [
      ("000006.png --tray", "there's no page 000006.png"),
      ("000000.txt --tray", "there's no page 000000.txt"),
      ("0 --tray", "there's no page 0"),
      ("000005.png --tray", "page 000005.png hasn't been read yet"),
      ("000002.png --client Bo", "the file of page 000002.png is gone"),
      ("000003.png --client Bo --issuer Elm --form W-2", lacking),
      ("000000.png --client Cy", `"Cy" isn't a client in last-year.csv`),
      ("000000.png --page 2", "forms.csv has no page 2 of W-2"),
      ("000000.png --page 0", "forms.csv has no page 0 of W-2"),
      ("000004.png --client Bo", "forms.csv has no page 1 of W-9"),
    ] {
      expect run_command("refile o {arguments}")
        == CommandResult { exit_code: 1, stderr: "intake: {why}\n" }
    }

    expect run_command("refile o 000001.png --tray").exit_code == 1
    expect run_command("refile o 000000.png --tray --page 1").exit_code == 2
    expect (read_file("o/journal"), files_in("pages"), files_in("unreadable")) == before
  })
}

test "a refile leaves alone another file in the tray that has its page's name" {
  after_reading(() => {
    write_file("o/unreadable/000001.png", "another scan")
    _ = moved("refile o 000001.png --client Bo")
    run_once()
    expect read_file("o/unreadable/000001.png") == "another scan"
    expect read_file("o/pages/000001.png") == "Ann/Acme/W-2/1"
  })
}

test "whatever fails, a page and its file are refiled wholly or not at all" {
  set_time_limit(120s)
  command = each(out_of_tray, "refile o 000000.png --tray")
  after_reading(() => check_all_or_nothing(command, reads: ["pages o"], ignored_files: [
    "o/journal",
  ]))
}

test "two refiles of one page act as if one ran after the other" {
  set_time_limit(120s)
  after_reading(() => check_concurrent(out_of_tray, "refile o 000003.png --tray"))
}

test "a running worker waits for the forms.csv that a page was refiled by" {
  (row, page) = each(("K-1,3,,", "K-1 --page 3"), ("K-1,2,,\n1099-DIV,1,,", "1099-DIV"))
  in_office(() => {
    expect run_command("wait o Ann Pat").exit_code == 0
    scan("a", ["Ann/Acme/W-2/1", "Bo/Oak/K-1/1", "Bo/Oak/K-1/2", "Bo/Oak/W-2/1"])
    worker = start_command(run)
    wait(30s)
    write_file("o/forms.csv", samples.forms_csv.replace("K-1,2,,", row))
    _ = moved("refile o 000003.png --client Ann --form {page}")
    for name in ["000001.png", "000002.png"] { _ = moved("refile o {name} --client Ann") }
    wait(30s)
    expect files_in("ready/pat/0001-ann").size == 5 and worker.wait_for_exit(1s) is none
  })
}

test "a running worker moves the file of a refile that was killed first" {
  in_office(() => {
    scan("a", ["Bo/Acme/W-2/1", "doodle"])
    _ = start_command(run)
    wait(30s)
    main_host().run_function(() => {
      var log = Journal.open("o/journal")
      log.record([:refiled(1, Fields { client: "Bo", issuer: "Elm", form: "W-2", page: 1 })])
    })

    wait(5s)
    expect files_in("unreadable").is_empty()
    expect read_file("o/ready/sam/0001-bo/02-w-2-elm-p01.png") == "doodle"
  })
}

test "people can refile while the worker hands over the same pages" {
  set_time_limit(120s)
  in_office(() => {
    scan("a", ["Bo/Acme/W-2/1", "Ann/Elm/W-2/1", "doodle"])
    run_once("--readers 1")
    _ = moved("refile o 000001.png --client Bo")
    commands: List<(Duration, Text)> = [
      (0s, "{run} --once"),
      (2s, "refile o 000001.png --tray"),
      (2s, "refile o 000002.png --client Bo --issuer Elm --form W-2 --page 1"),
    ]
    results = simulate(only: [], () => tasks.map(commands, ((delay, command)) => {
      wait(delay)
      run_command(command)
    }))

    expect results.all(result => result.exit_code == 0)
    expect files_in("unreadable") == ["000001.png"] and files_in("staging").is_empty()
    run_once()
    last = files_in("ready").filter(name => name.ends_with(".png")).last() else panic("it's due")
    expect read_file("o/ready/{last}") == "doodle"
  })
}

test "a refile that a restored journal doesn't know is undone for the page's file too" {
  command = each(out_of_tray, "refile o 000000.png --tray")
  after_reading(() => {
    backup = read_file("o/journal") else panic("the worker wrote it")
    before = (files_in("pages"), files_in("unreadable"))
    _ = moved(command)
    write_file("o/journal", backup)
    run_once()
    expect (files_in("pages"), files_in("unreadable")) == before
  })
}
