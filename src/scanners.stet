// Finds the pages that the scanners have finished writing. It polls, since scanners often write to
// a network share, where no watch would hear of them.
import io

// How long a file has to stay the same before it counts as finished.
const settling_time = 2s

// `source` is the file's path below the scanners' folder.
pub data Sheet { source: Text, scanned_at: Moment }

data Sighting { stat: io.Stat, since: MonotonicTime }

// `waiting` are the pages that the last poll left only because they hadn't settled or didn't fit,
// and `waiting_since` is when the first of them was seen as it is now.
pub type Scanners {
  folder: Path,
  seen: Map<Text, Sighting> = Map(),
  pub readonly waiting: List<Sheet> = [],
  waiting_since: MonotonicTime? = none,
}

pub fn Scanners.new(folder: Path) -> Scanners { Scanners { folder } }

// Returns whether the last poll saw no page at all, finished or not.
pub fn Scanners.are_empty(self) -> Bool { @seen.is_empty() }

// Returns whether a page that was already there at this time has yet to be taken. One that has
// changed since, or is found open, wasn't finished then, and may never be.
pub fn Scanners.still_have_page_from(self, time: MonotonicTime) -> Bool {
  @waiting_since is some(since) and since <= time
}

// Returns up to `limit` finished pages, oldest first. The caller has to move them away.
pub fn Scanners.poll(edit self, limit: Size) -> List<Sheet> {
  var entries = io.walk(@folder, enter: below => not is_temporary(below))
  entries.retain(entry => entry.stat.kind is :file and not is_temporary(entry.name))
  entries.sort_by(entry => entry.stat.modified)

  now = Clock.monotonic()
  earlier = replace(edit @seen, Map())
  (@waiting, @waiting_since) = ([], none)
  var finished = List<Sheet>()
  for entry in entries {
    since = if earlier.get(entry.name) is some(last) and last.stat == entry.stat {
      last.since
    } else {
      now
    }

    @seen[entry.name] = Sighting { stat: entry.stat, since }
    sheet = Sheet { source: entry.name, scanned_at: entry.stat.modified.moment() }
    if finished.size >= limit or now - since < settling_time {
      @waiting.push(sheet)
      if not @still_have_page_from(since) { @waiting_since = since }
    } else if io.is_open_for_writing(entry.path) != true {
      finished.push(sheet)
    }
  }

  finished
}

fn is_temporary(source: Str) -> Bool {
  name = source.lower_ascii()
  name.starts_with(".")
    or name.contains("/.")
    or ["~", ".tmp", ".part"].any(suffix => name.ends_with(suffix))
}
