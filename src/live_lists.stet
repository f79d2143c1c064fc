// Follows the edits that people make to the lists while the worker runs.
import io
import ./books { Books }
import ./lists { Lists }
import ./office { Office }
import ./practice { Practice }

// Half of a saved list may look like a whole one, so a list has to stand for this long.
const settling_time = 2s

type Freshness = current | settling | broken(why: Text)

pub type LiveLists {
  pub readonly lists: Lists,           // The last ones that had no mistake.
  pub readonly first_seen_at: Moment,  // When this worker first saw them as they are on disk.
  stats: (io.Stat?, io.Stat?),
  unchanged_since: MonotonicTime,
  freshness: Freshness = :settling,
}

pub fn LiveLists.load(folder: Office, records: Books) -> LiveLists {
  LiveLists {
    stats: stat_lists(folder),
    lists: read_checked(folder, records),
    first_seen_at: Clock.now(),
    unchanged_since: Clock.monotonic(),
  }
}

pub fn LiveLists.is_current(self) -> Bool { @freshness is :current }

// Returns when a list was last saved, even if that was before the worker started. A file that's
// dated in the future counts from when it was first seen.
pub fn LiveLists.saved_at(self) -> Moment {
  dates = [@stats.0, @stats.1].filter_map(stat => stat?.modified.moment())
  min(dates.max() else @first_seen_at, @first_seen_at)
}

// Also looks for an edit since the last refresh. It's for the next one to report any trouble.
pub fn LiveLists.is_still_current(self, folder: Office) -> Bool {
  @is_current() and (stat_lists(folder) catch _ { return false }) == @stats
}

// A refile goes by the lists on disk, which may have a page that these lack.
pub fn LiveLists.check_against(edit self, records: Books) {
  if not @is_current() { return }
  Practice { lists: @lists, books: records }.check_catalog() catch _ { @freshness = :settling }
}

// Fails only once for the same trouble, but keeps trying, since not every trouble ends with an
// edit.
pub fn LiveLists.refresh(edit self, folder: Office, records: Books) {
  @follow(folder, records) catch e {
    broken = Freshness.broken("{e}")
    if replace(edit @freshness, broken) != broken { fail e }
  }
}

fn LiveLists.follow(edit self, folder: Office, records: Books) {
  stats = stat_lists(folder)
  if stats != @stats {
    (@stats, @freshness) = (stats, :settling)
    (@first_seen_at, @unchanged_since) = (Clock.now(), Clock.monotonic())
  } else if not @is_current() and Clock.monotonic() - @unchanged_since >= settling_time {
    latest = read_checked(folder, records)

    // Another save may have begun meanwhile.
    if stat_lists(folder) == stats { (@lists, @freshness) = (latest, :current) }
  }
}

fn read_checked(folder: Office, records: Books) -> Lists {
  latest = folder.read_lists()
  Practice { lists: latest, books: records }.check_catalog()
  latest
}

fn stat_lists(folder: Office) -> (io.Stat?, io.Stat?) {
  (io.stat(folder.file(lists.forms_file)), io.stat(folder.file(lists.last_year_file)))
}
