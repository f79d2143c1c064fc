// What counts in the middle of a long batch of deliveries.
import server/scenarios { becomes_true, read_file, set_disk_fault, start_command, wait, write_file }
import ./scene { files_in, in_office, run, scan, take_letters }

with scenarios

const clients = 40

// The last client is Zoe.
fn name_of(index: Int) -> Text {
  if index == clients - 1 { "Zoe" } else { "C{index}" }
}

fn last_year() -> Text {
  rows = List.filled_by(clients, index => "{name_of(index)},Pat,Acme,W-2\n")
  "client,preparer,issuer,form\n{rows.join("")}"
}

fn scan_every_w2() {
  pages = List.filled_by(clients, index => "{name_of(index)}/Acme/W-2/1")
  scan("a", pages.map(page => page[..]))
}

fn delivered(worker: scenarios.HostProcess) -> Int { worker.stderr().count("delivered ") }

// Starts a worker on a disk so slow that the batch takes over ten seconds, and lets it begin.
fn start_batch(options: Str = "--once") -> scenarios.HostProcess {
  set_disk_fault(:slow(60ms))
  worker = start_command("{run} --readers {clients} --ask-after 0s --pause 1s {options}")
  while delivered(worker) < 2 { wait(100ms) }
  worker
}

test "a form that's added to the list in the middle of a batch holds its file" {
  in_office(() => {
    write_file("o/last-year.csv", last_year())
    scan_every_w2()
    worker = start_batch()
    write_file("o/last-year.csv", "{last_year()}Zoe,Pat,Elm,W-2")
    expect worker.wait_for_exit(5m) == 0
    expect files_in("ready").size == 2 * (clients - 1)
    expect take_letters("Zoe") == [["W-2 from Elm"]]
  })
}

test "a page that's scanned in the middle of a batch of letters isn't asked for" {
  in_office(() => {
    write_file("o/last-year.csv", last_year())
    worker = start_batch()
    scan("b", ["Zoe/Acme/W-2/1"])
    expect worker.wait_for_exit(5m) == 0
    expect take_letters("Zoe").is_empty() and files_in("requests").size == clients - 1
  })
}
