// What counts in the middle of a long batch of deliveries.
import server/scenarios { read_file, run_command, set_disk_fault, start_command, wait, write_file }
import ./pickup { take_letters }
import ./scene { files_in, in_office, moved, run, run_once, scan }

with scenarios

const clients = 40

// The last client is Zoe.
fn name_of(index: Int) -> Text {
  if index == clients - 1 { "Zoe" } else { "C{index}" }
}

fn last_year() -> Text {
  rows = List.filled_by(clients, index => "{name_of(index)},Pat,Acme,W-2\n")
  "client,preparer,issuer,form\n{rows.join("")}"
}

fn scan_every_w2() {
  pages = List.filled_by(clients, index => "{name_of(index)}/Acme/W-2/1")
  scan("a", pages.map(page => page[..]))
}

fn delivered(worker: scenarios.HostProcess) -> Int { worker.stderr().count("delivered ") }

// Starts a worker on a disk so slow that the batch takes over ten seconds, and lets it begin.
fn start_batch(options: Str = "--once") -> scenarios.HostProcess {
  set_disk_fault(:slow(60ms))
  worker = start_command("{run} --readers {clients} --ask-after 0s --pause 1s {options}")
  while delivered(worker) < 2 { wait(100ms) }
  worker
}

test "a form that's added to the list in the middle of a batch holds its file" {
  in_office(() => {
    write_file("o/last-year.csv", last_year())
    scan_every_w2()
    worker = start_batch()
    write_file("o/last-year.csv", "{last_year()}Zoe,Pat,Elm,W-2")
    expect worker.wait_for_exit(5m) == 0
    expect files_in("ready").size == 2 * (clients - 1)
    expect take_letters("Zoe") == [["W-2 from Elm"]]
  })
}

test "a page that's scanned in the middle of a batch of letters isn't asked for" {
  in_office(() => {
    write_file("o/last-year.csv", last_year())
    worker = start_batch()
    scan("b", ["Zoe/Acme/W-2/1"])
    expect worker.wait_for_exit(5m) == 0
    expect take_letters("Zoe").is_empty() and files_in("requests").size == clients - 1
  })
}

type Batch = files | letters | letters_and_notices | withdrawals_of_former_clients

// Makes a batch due, and returns its size.
fn Batch.prepare(self) -> Int {
  write_file("o/last-year.csv", last_year())
  if self is :letters { return clients }
  scan_every_w2()
  if self is :files { return clients }
  run_once("--readers {clients}")
  if self is :letters_and_notices {
    write_file("o/last-year.csv", last_year().replace("Acme", "Elm"))
    return 2 * clients
  }

  write_file("o/last-year.csv", "client,preparer,issuer,form\nAnn,Pat,Elm,W-2")
  _ = moved("alias o issuer Acme Elm")
  clients + 1  // Ann gets a letter.
}

test "whatever a batch is of, it stops within a second of an edit, and goes on afterward" {
  set_time_limit(120s)
  (batch, path) = (each(Batch.all), "o/{each("forms.csv", "last-year.csv")}")
  edited_after = each(0s, 300ms, 1.7s)
  in_office(() => {
    size = batch.prepare()
    worker = start_batch("")
    wait(edited_after)
    text = read_file(path) else panic("it's a list")
    write_file(path, "mistake")
    wait(1s)
    finished = delivered(worker)
    wait(10s)
    expect delivered(worker) <= finished + 1 < size  // One may have been under way.

    write_file(path, text)
    wait(1m)
    expect delivered(worker) == size
  })
}

test "letters stop within a second of a scan, however long the disk takes over each" {
  (sync_time, scanned_after) = (each(60ms, 400ms), each(0s, 300ms, 1.7s))
  in_office(() => {
    _ = Batch.letters.prepare()
    worker = start_batch()
    set_disk_fault(:slow(sync_time))
    wait(scanned_after)
    scan("b", ["smudged"])
    wait(1s)
    finished = delivered(worker)
    wait(50s)
    expect delivered(worker) <= finished + 1 < clients
  })
}

test "a correction that's scanned in the middle of a batch is read, and goes out in its file" {
  in_office(() => {
    _ = Batch.files.prepare()
    worker = start_batch()
    scan("b", ["Zoe/Acme/W-2c/1"])
    expect worker.wait_for_exit(5m) == 0 and delivered(worker) == clients
    expect files_in("ready").count(name => name.ends_with("-zoe/01-w-2c-acme-p01.png")) == 1
  })
}

test "an awaited file goes out even if each round takes seconds to take in its part of a pile" {
  in_office(() => {
    write_file("o/last-year.csv", last_year())
    for command in ["wait o Zoe Kim", "waive o Zoe W-2"] {
      expect run_command(command).exit_code == 0
    }

    for page in 0..210 { write_file("o/scanners/a/{page}.png", "smudged") }
    set_disk_fault(:slow(60ms))
    worker = start_command(run)
    expect scenarios.becomes_true(1m, () => delivered(worker) == 1)
    expect not files_in("scanners").is_empty()
  })
}
