// The order in which the running worker reads pages.
import server/scenarios { run_command, start_command, wait }
import ./scene { in_office, run, run_once, scan }

with scenarios

// Returns the numbers of the pages that the helper has been given.
fn order() -> List<Int> {
  calls = Exec.calls.filter(call => call[0] == "ocr")
  calls.filter_map(call => call[1].trim_suffix(".png").last_bytes(6).to_int())
}

// Pages 0 to 2 are Cy's, 3 to 5 are Ann's, 6 and 7 are Bo's, and 8 and 9 are Cy's again.
fn scan_three_stacks() {
  scan("a", ["Cy/Oak/K-1/1", "Cy/Oak/K-1/2", "Cy/Oak/W-2/1"])
  scan("b", ["Ann/Oak/K-1/1", "Ann/Oak/K-1/2", "Ann/Acme/W-2/1"])
  scan("c", ["Bo/Acme/W-2/1", "Bo/Elm/W-2/1", "Cy/Elm/K-1/1", "Cy/Elm/K-1/2"])
}

fn wait_for_file(client: Str) { expect run_command("wait o {client} Kim").exit_code == 0 }

test "if nobody is waiting, the oldest page goes first" {
  in_office(() => {
    scan_three_stacks()
    run_once("--readers 1")
    expect order() == [0, 1, 2, 3, 4, 5, 6, 7, 8, 9]
  })
}

test "the top of each stack is tried, and the awaited one is read until it turns to another client" {
  in_office(() => {
    scan_three_stacks()
    wait_for_file("Bo")
    run_once("--readers 1")
    expect order()[..5] == [0, 3, 6, 7, 8] and order().sorted() == [0, 1, 2, 3, 4, 5, 6, 7, 8, 9]
  })
}

test "several readers try different stacks" {
  in_office(() => {
    scan_three_stacks()
    wait_for_file("Bo")
    run_once("--readers 3")
    expect order()[..3].sorted() == [0, 3, 6]
  })
}

test "a preparer who begins to wait changes the order at once" {
  in_office(() => {
    scan_three_stacks()
    _ = start_command("{run} --readers 1")
    wait(9s)
    wait_for_file("Ann")
    wait(1m)
    expect order()[..5] == [0, 1, 3, 4, 5]
  })
}
