import system { FakeDisk }
import tasks

with Fs, Disk, FileInfo, FileControl = FakeDisk.new()

fn Scanners.after(edit self, time: Duration, limit: Size = 10) -> Text {
  _ = tasks.sleep(time)
  @poll(limit).map(sheet => copy sheet.source).join(" ")
}

test "a page is finished once it stops growing" {
  var watched = Scanners("in")
  Fs.files["in/front/a"] = [1]
  expect watched.after(0s) == ""
  Fs.files["in/front/a"] = [1, 2]
  expect watched.after(3s) == "" and watched.after(1s) == "" and watched.after(1s) == "front/a"
}

test "temporary files are left alone, and a poll keeps to its limit" {
  var watched = Scanners("in")
  for name in [".a", "x/.b", ".x/c", "x/d.TMP", "x/e.part", "x/f~", "x/g", "y/h"] {
    Fs.files["in/{name}"] = []
  }

  expect watched.after(0s) == "" and watched.after(2s) == "x/g y/h"
  expect watched.after(0s, limit: 1) == "x/g"
}

test "a page that didn't fit in a poll is still there, but one that's open doesn't count" {
  var watched = Scanners("in")
  for name in ["a", "b", "c"] { Fs.files["in/{name}"] = [] }
  _writer = io.open_to_write("in/c")
  expect watched.after(0s) == ""
  first_seen = Clock.monotonic()

  expect watched.after(2s, limit: 1) == "a" and watched.still_have_page_from(first_seen)
  expect watched.after(0s) == "a b" and not watched.still_have_page_from(first_seen)
}
