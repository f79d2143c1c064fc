// The folder that holds a season's paper and books.
import io
import ./journal { Journal }
import ./lists { Lists }
import ./practice { Practice }
import ./shelves

pub data Office { top: Path }

// The subfolders that the worker keeps for its own work.
pub type Room = scanners | pages | unreadable | staging

pub fn Office.room(self, room: Room) -> Path { @file(room.name) }

pub fn Office.make_rooms(self) {
  for room in Room.all { io.make_folders(@room(room)) }
}

pub fn Office.file(self, name: Str) -> Path { "{@top}/{name}" }

pub fn Office.below(self, names: Str) -> Path {
  @top.inside(names) else panic("the worker builds its paths from whole names")
}

pub fn Office.read_lists(self) -> Lists {
  lists.parse(io.read_text(@file(lists.forms_file)), io.read_text(@file(lists.last_year_file)))
}

// The lists are read first, so that a mistyped folder doesn't get a journal.
pub fn Office.open(self) -> (Lists, Journal) {
  current = @read_lists()
  var log = Journal.open(@file("journal"))
  shelves.lock_and_place_moved_files(self, edit log)
  Practice { lists: current, books: log.books }.check_catalog()
  (current, log)
}
