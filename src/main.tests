// These tests run the real main on a simulated machine.
import server/scenarios { CommandResult, check_all_or_nothing, check_concurrent, run_command }
import server/scenarios { read_file, write_file }
import ./scene { in_office, moved, run, run_once, scan, status }

fn refusal(message: Str) -> CommandResult {
  CommandResult { exit_code: 1, stderr: "intake: {message}\n" }
}

test "waits and waivers show in the status" with scenarios {
  in_office(() => {
    expect run_command("wait o ann Kim") == CommandResult {}
    expect run_command("waive o Bo w-2c --issuer elm") == CommandResult {}
    expect run_command("waive o Bo W-2") == CommandResult {}
    expect status() == """
      CLIENT  PREPARER       FILE
      Ann     Kim (waiting)  missing W-2 from Acme; K-1 from Oak
      Bo      Sam            complete

      0 pages: 0 in forms, 0 duplicate, 0 unreadable, 0 unread

      """
  })
}

test "a command that's in doubt changes nothing" with scenarios {
  in_office(() => {
    before = status()
    expect run_command("wait o Cy Kim") == refusal(`"Cy" isn't a client in last-year.csv`)
    expect run_command("waive o Bo W-9") == refusal(`"W-9" isn't in forms.csv`)
    expect run_command("waive o Bo K-1") == refusal("no such form is missing from that file")
    expect run_command("waive o Bo W-2")
      == refusal("several of those are missing, so name the issuer too")
    expect run_command("wait o Ann ' '").exit_code == 2
    expect run_command("status elsewhere").exit_code == 1
    expect status() == before
  })
}

test "every command refuses a journal that was saved as UTF-16, and leaves it alone"
    with scenarios {
  in_office(() => {
    scan("front", ["Ann/Acme/W-2/1", "Ann/Oak/K-1/1", "Bo/Elm/W-2/1"])
    run_once()
    saved = scenarios.read_file_bytes("o/journal") else panic("the worker wrote it")
    converted = saved.flat_map(byte => [byte, 0])
    scenarios.write_file("o/journal", converted)

    for command in ["status o", "pages o", "wait o Ann Kim", "waive o Ann K-1", "{run} --once"] {
      expect run_command(command) == refusal("the journal is damaged at byte 0")
      expect scenarios.read_file_bytes("o/journal") == converted
    }
  })
}

table Concurrent | arguments: Str {
  wait           | "wait o Ann Kim"
  waive          | "waive o Ann W-2"
  status         | "status o"
}

test "two commands at once act as if one ran after the other" (
  first: Concurrent,
  second: Concurrent,
) with scenarios {
  in_office(() => check_concurrent(first.arguments, second.arguments, reads: ["status o"]))
}

test "whatever fails, a waiver is made or it isn't" with scenarios {
  in_office(() => check_all_or_nothing("waive o Ann W-2", reads: ["status o"]))
}

test "waivers and an implied form decide what a cover lists, and a list's mistake stops status"
    with scenarios {
  forms = "form,pages,corrects,implies\nW-2,1,,\nW-2c,1,W-2,\n1099-B,2,,\n1099-SA,1,,5498-SA\n"
    + "5498-SA,1,,\n1098,1,,Tax bill from anyone\nTax bill,1,,\n"
  last_year = "client,preparer,issuer,form\nAnn,Pat,Acme,W-2\nAnn,Pat,Elm,W-2\n"
    + "Ann,Pat,Bank,1099-SA\nBo,Sam,Oak,1098\n"
  once = "{run} --once --readers 1"
  in_office(() => {
    write_file("o/forms.csv", forms)
    write_file("o/last-year.csv", last_year)
    scan("a", ["Ann/Bank/1099-SA/1", "Bo/Oak/1098/1", "bo/OAK/1098/1", "Bo/Oak/1099-B/2"])
    expect run_command(once) == CommandResult {
      stderr: "delivered requests/0001-ann.txt\ndelivered requests/0002-bo.txt\n",
    }

    expect run_command("waive o Ann W-2")
      == refusal("several of those are missing, so name the issuer too")
    expect run_command("waive o ann W-2c --issuer elm") == CommandResult {}
    expect run_command("waive o Bo 1099-B") == CommandResult {}
    expect status() == """
      CLIENT  PREPARER  FILE
      Ann     Pat       missing W-2 from Acme; 5498-SA from Bank
      Bo      Sam       missing Tax bill

      4 pages: 3 in forms, 1 duplicate, 0 unreadable, 0 unread

      """

    scan("a", ["Bo/Town/Tax bill/1"])
    expect run_command(once) == CommandResult { stderr: "delivered ready/sam/0003-bo\n" }
    expect read_file("o/ready/sam/0003-bo/cover.txt") == """
      Tax file of Bo, for Sam

      Forms:
        - 1098 from Oak
        - Tax bill from Town

      Waived:
        - 1099-B from Oak

      Held for waived forms:
        - page 2 of 1099-B from Oak (pages/000003.png)

      Set aside as duplicates:
        - page 1 of 1098 from Oak (pages/000002.png)

      """
    expect moved("pages o --only duplicate") == ["000002.png duplicate Bo: page 1 of 1098 from Oak"]

    write_file("o/last-year.csv", "{last_year}Bo,Kim,Elm,W-2\n")
    expect run_command("status o") == refusal("last-year.csv: Bo has two preparers")
  })
}
