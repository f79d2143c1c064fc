// These tests run the real main on a simulated machine.
import server/scenarios { CommandResult, check_all_or_nothing, check_concurrent, run_command }
import ./scene { in_office, run, run_once, scan, status }

fn refusal(message: Str) -> CommandResult {
  CommandResult { exit_code: 1, stderr: "intake: {message}\n" }
}

test "waits and waivers show in the status" with scenarios {
  in_office(() => {
    expect run_command("wait o ann Kim") == CommandResult {}
    expect run_command("waive o Bo w-2c --issuer elm") == CommandResult {}
    expect run_command("waive o Bo W-2") == CommandResult {}
    expect status() == """
      CLIENT  PREPARER       FILE
      Ann     Kim (waiting)  missing W-2 from Acme; K-1 from Oak
      Bo      Sam            complete

      0 pages: 0 in forms, 0 duplicate, 0 unreadable, 0 unread

      """
  })
}

test "a command that's in doubt changes nothing" with scenarios {
  in_office(() => {
    before = status()
    expect run_command("wait o Cy Kim") == refusal(`"Cy" isn't a client in last-year.csv`)
    expect run_command("waive o Bo W-9") == refusal(`"W-9" isn't in forms.csv`)
    expect run_command("waive o Bo K-1") == refusal("no such form is missing from that file")
    expect run_command("waive o Bo W-2")
      == refusal("several of those are missing, so name the issuer too")
    expect run_command("wait o Ann ' '").exit_code == 2
    expect run_command("status elsewhere").exit_code == 1
    expect status() == before
  })
}

test "every command refuses a journal that was saved as UTF-16, and leaves it alone"
    with scenarios {
  in_office(() => {
    scan("front", ["Ann/Acme/W-2/1", "Ann/Oak/K-1/1", "Bo/Elm/W-2/1"])
    run_once()
    saved = scenarios.read_file_bytes("o/journal") else panic("the worker wrote it")
    converted = saved.flat_map(byte => [byte, 0])
    scenarios.write_file("o/journal", converted)

    for command in ["status o", "pages o", "wait o Ann Kim", "waive o Ann K-1", "{run} --once"] {
      expect run_command(command) == refusal("the journal is damaged at byte 0")
      expect scenarios.read_file_bytes("o/journal") == converted
    }
  })
}

table Concurrent | arguments: Str {
  wait           | "wait o Ann Kim"
  waive          | "waive o Ann W-2"
  status         | "status o"
}

test "two commands at once act as if one ran after the other" (
  first: Concurrent,
  second: Concurrent,
) with scenarios {
  in_office(() => check_concurrent(first.arguments, second.arguments, reads: ["status o"]))
}

test "whatever fails, a waiver is made or it isn't" with scenarios {
  in_office(() => check_all_or_nothing("waive o Ann W-2", reads: ["status o"]))
}
