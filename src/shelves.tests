import random
import system { Disks, FakeDisk }

with Fs, Disk, Disks, FileInfo, FileControl = FakeDisk.new()

fn office_with(sources: [Str]) -> (Office, List<Sheet>) {
  folder = Office { top: "o" }
  folder.make_rooms()
  for source in sources { io.save("o/scanners/{source}", source) }
  (
    folder,
    io.list("o/scanners")
      .map(file => Sheet { source: file.name, scanned_at: file.stat.modified.moment() }),
  )
}

fn contents(folder: Office, room: Room) -> List<Text> {
  io.list_names(folder.room(room)).map(name => io.read_text("{folder.room(room)}/{name}"))
}

test "wherever the power fails, each file ends up where the books say" {
  (folder, sheets) = office_with(["a.png", "b"])
  Disk.power_loss_after = each(0..30)
  {
    var cut_off = Journal.open("o/journal")
    take_in(folder, edit cut_off, sheets)
    reject(folder, edit cut_off, 1, "blank")
  } catch _ {}

  Disk.restart(each(0..4))

  var log = Journal.open("o/journal")
  recover(folder, edit log)
  found = (
    contents(folder, :scanners).join(" "),
    contents(folder, :pages).join(" "),
    contents(folder, :unreadable).join(" "),
  )
  match log.books.ledger.places {
    [] => expect found == ("a.png b", "", "")
    [:unread, :unread] => expect found == ("", "a.png b", "")
    places =>
      expect places == [:unread, :unreadable(:rejected("blank"))] and found == ("", "a.png", "b")
  }
}

test "a page whose file disappears is counted as unreadable" {
  (folder, sheets) = office_with(["a.png", "b.png"])
  io.remove("o/scanners/a.png")
  var log = Journal.open("o/journal")
  take_in(folder, edit log, sheets)
  expect log.books.ledger.places == [:unreadable(:rejected("someone removed its file")), :unread]
  expect io.list_names("o/pages") == ["000001.png"]
}

test "a stored page that the journal doesn't know stops the work" {
  (folder, _) = office_with([])
  io.save("o/pages/000000.png", "old")
  var log = Journal.open("o/journal")
  expect recover(folder, edit log) fails error.Error(_)
}

test "a page in the tray isn't overwritten by one that a restored journal numbers the same" {
  (folder, sheets) = office_with(["new.png"])
  io.save("o/unreadable/000000.png", "old")
  var log = Journal.open("o/journal")
  {
    recover(folder, edit log)
    take_in(folder, edit log, sheets)
    reject(folder, edit log, 0, "blank")
  } catch _ {}

  expect contents(folder, :unreadable) == ["old"]
}

// Takes in a page with this text, under a name that the scanner always uses.
fn scan_one(folder: Office, edit log: Journal, text: Str, is_blank: Bool) {
  io.save("o/scanners/scan.png", text)
  take_in(folder, edit log, [Sheet { source: "scan.png", scanned_at: Moment.epoch() }])
  if is_blank { reject(folder, edit log, log.books.scans.size - 1, "blank") }
}

test "whichever backup of the journal is restored, no scan is destroyed" (seed: u32) {
  var rng = random.new(seed), scanned = List<Text>()
  (folder, _) = office_with([])
  for day in 0..3 {
    {
      var log = Journal.open("o/journal")
      recover(folder, edit log)
      for turn in 0..rng.below(3) {
        scanned.push("{day}{turn}")
        scan_one(folder, edit log, "{day}{turn}", rng.chance(0.7))
      }
    } catch error.Error(_) {}  // It may ask for help instead.

    saved = io.read_text("o/journal")
    lines = saved.lines()
    io.save("o/journal", lines[..rng.below(lines.size + 1)].map(line => "{line}\n").join(""))
  }

  expect Room.all.flat_map(room => contents(folder, room)).sorted() == scanned
}
