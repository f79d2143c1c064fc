// The order in which the running worker reads pages.
import random
import server/scenarios { run_command, start_command, wait }
import ./model { Edition, File, Form, Page, Want }
import ./scene { in_office, run, run_once, scan }

with scenarios

// Returns the numbers of the pages that the helper has been given.
fn order() -> List<Int> {
  calls = Exec.calls.filter(call => call[0] == "ocr")
  calls.filter_map(call => call[1].trim_suffix(".png").last_bytes(6).to_int())
}

// Pages 0 to 2 are Cy's, 3 to 5 are Ann's, 6 and 7 are Bo's, and 8 and 9 are Cy's again.
fn scan_three_stacks() {
  scan("a", ["Cy/Oak/K-1/1", "Cy/Oak/K-1/2", "Cy/Oak/W-2/1"])
  scan("b", ["Ann/Oak/K-1/1", "Ann/Oak/K-1/2", "Ann/Acme/W-2/1"])
  scan("c", ["Bo/Acme/W-2/1", "Bo/Elm/W-2/1", "Cy/Elm/K-1/1", "Cy/Elm/K-1/2"])
}

fn wait_for_file(client: Str) { expect run_command("wait o {client} Kim").exit_code == 0 }

test "if nobody is waiting, the oldest page goes first" {
  in_office(() => {
    scan_three_stacks()
    run_once("--readers 1")
    expect order() == [0, 1, 2, 3, 4, 5, 6, 7, 8, 9]
  })
}

test "the top of each stack is tried, and the awaited one is read until it turns to another client" {
  in_office(() => {
    scan_three_stacks()
    wait_for_file("Bo")
    run_once("--readers 1")
    expect order()[..5] == [0, 3, 6, 7, 8] and order().sorted() == [0, 1, 2, 3, 4, 5, 6, 7, 8, 9]
  })
}

test "several readers try different stacks" {
  in_office(() => {
    scan_three_stacks()
    wait_for_file("Bo")
    run_once("--readers 3")
    expect order()[..3].sorted() == [0, 3, 6]
  })
}

test "a preparer who begins to wait changes the order at once" {
  in_office(() => {
    scan_three_stacks()
    _ = start_command("{run} --readers 1")
    wait(9s)
    wait_for_file("Ann")
    wait(1m)
    expect order()[..5] == [0, 1, 3, 4, 5]
  })
}

test "after a restart, the very first page is chosen for the preparer who is waiting" {
  in_office(() => {
    scan_three_stacks()
    wait_for_file("Bo")
    worker = start_command("{run} --readers 1")
    wait(20s)
    worker.signal(:kill)
    expect worker.wait_for_exit(5s) is not none
    run_once("--readers 1")
    expect order()[..5] == [0, 3, 6, 7, 7]
  })
}

test "a page that reopens an awaited file changes the very next choice" {
  in_office(() => {
    wait_for_file("Ann")
    wait_for_file("Bo")
    scan("a", ["Bo/Acme/W-2/1", "Bo/Elm/W-2/1"])
    run_once("--readers 1")
    scan("b", ["Bo/Oak/K-1/1", "Bo/Oak/K-1/2"])
    scan("c", ["Cy/Oak/W-2/1"])
    run_once("--readers 1")
    expect order() == [0, 1, 2, 3, 4]
  })
}

// A page of client 0, 1 or 2, who are Ann, Bo and Cy.
data Sheet { stack: Int, client: Int, page: Page }

fn draw_sheet(edit rng: random.Rng, stack: Int) -> Sheet {
  editions = [Edition.w2, :w2, :k1, :k1, :k1_amended, :mortgage]
  form = Form { issuer: ["Acme", "Oak", "Elm"][rng.below(3)], edition: editions[rng.below(6)] }
  Sheet {
    stack,
    client: rng.below(3),
    page: Page { form, number: 1 + rng.below(form.edition.length) },
  }
}

// Returns the fewest pages that Ann's or Bo's file lacks, if this page is beside one of theirs.
fn fewest_lacked(sheets: [Sheet], done: [Int], files: [File], page: Int) -> Int? {
  done
    .filter(other => (other - page).abs() == 1 and sheets[other].stack == sheets[page].stack)
    .filter(other => sheets[other].client < 2)
    .map(other => files[sheets[other].client].owed().sum(line => line.numbers.size))
    .min()
}

test "whatever is scanned, the worker reads next beside the awaited file that lacks the least" (
  seed: u32,
) {
  var rng = random.new(seed)
  sheets = List.filled_by(16, index => draw_sheet(edit rng, index / 4))
  w2 = Want { family: "W-2", issuer: "Acme" }
  var files = [
    File { client: "Ann", listed: [w2, Want { family: "K-1", issuer: "Oak" }] },
    File { client: "Bo", listed: [w2, Want { family: "W-2", issuer: "Elm" }] },
    File { client: "Cy", listed: [] },
  ]

  in_office(() => {
    for stack in sheets.chunks(4) {
      texts = stack.map(sheet => files[sheet.client].text_of(sheet.page))
      scan("{stack[0].stack}", texts.map(text => text[..]))
    }

    wait_for_file("Ann")
    wait_for_file("Bo")
    run_once("--readers 1")

    pages = order()
    expect pages.sorted() == List.filled_by(16, page => page)
    for turn, page in pages {
      lacked = pages[turn..].filter_map(each => fewest_lacked(sheets, pages[..turn], files, each))

      // A complete file may have gone out already, so nothing has to be read for it.
      if lacked.filter(count => count > 0).min() is some(fewest) {
        expect fewest_lacked(sheets, pages[..turn], files, page) is some(count) and count <= fewest
      }

      files[sheets[page].client].receive(sheets[page].page)
    }
  })
}
