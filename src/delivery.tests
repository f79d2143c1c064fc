import system { Disks, FakeDisk }
import ./books { Fields, Reading }
import ./lists
import ./names { Name }
import ./samples

with Fs, Disk, Disks, FileInfo, FileControl = FakeDisk.new()

test "a file or a letter is dropped if a page was moved while it was being made" {
  folder = Office { top: "o" }
  folder.make_rooms()
  io.save("o/pages/000000", "a page")
  current = lists.parse(samples.forms_csv, "client,preparer,issuer,form\nAnn,Pat,,W-2\nBo,Sam,,W-2")
  var log = Journal.open("o/journal")
  log.record([
    :scanned(samples.a_scan()),
    :identified(0, Reading { client: "Ann", issuer: "Oak", form: "W-2", page: 1 }),
  ])

  var other = Journal.open("o/journal")
  to_bo = Fields { client: "Bo", issuer: none, form: none, page: none }
  other.record([each(Event.refiled(0, to_bo), Event.put_in_tray(0))])
  shelves.lock_and_place_moved_files(folder, edit other)

  due: Delivery = match Practice { lists: current, books: log.books }.standing(
    Name(each("Ann", "Bo"))
  ) {
    :due(file, handover) => :file(file, handover)
    :incomplete(checked) => :letter(checked)
    :handed_over(_, _) => panic("nothing has gone out")
  }

  send(folder, current, edit log, due)
  expect log.books.deliveries.is_empty() and io.list_names("o/staging").is_empty()
  expect not io.exists("o/ready") and not io.exists("o/requests")
}
