// Follows the edits that people make to the lists while the worker runs.
import io
import ./books { Books }
import ./lists { Lists }
import ./office { Office }
import ./practice { Practice }

// Half of a saved list may look like a whole one, so a change has to stand for this long.
const settling_time = 2s

type Freshness = current | changed(at: MonotonicTime) | broken

pub type LiveLists {
  pub readonly lists: Lists,  // The last ones that had no mistake.
  pub readonly read_at: Moment,
  stats: (io.Stat?, io.Stat?),
  freshness: Freshness = :current,
}

pub fn LiveLists.load(folder: Office, records: Books) -> LiveLists {
  stats = stat_lists(folder)
  latest = folder.read_lists()
  Practice { lists: latest, books: records }.check_catalog()
  LiveLists { lists: latest, read_at: Clock.now(), stats }
}

pub fn LiveLists.is_current(self) -> Bool { @freshness is :current }

// Fails once for each edit that leaves a mistake.
pub fn LiveLists.refresh(edit self, folder: Office, records: Books) {
  stats = stat_lists(folder)
  if stats != @stats {
    (@stats, @freshness) = (stats, :changed(Clock.monotonic()))
  } else if @freshness is :changed(at) and Clock.monotonic() - at >= settling_time {
    @freshness = :broken
    self = LiveLists.load(folder, records)
  }
}

fn stat_lists(folder: Office) -> (io.Stat?, io.Stat?) {
  (io.stat(folder.file(lists.forms_file)), io.stat(folder.file(lists.last_year_file)))
}
