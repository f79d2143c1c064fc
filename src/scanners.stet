// Finds the pages that the scanners have finished writing. It polls, since scanners often write to
// a network share, where no watch would hear of them.
import io

// How long a file has to stay the same before it counts as finished.
const settling_time = 2s

// `source` is the file's path below the scanners' folder.
pub data Sheet { source: Text, scanned_at: Moment }

data Sighting { stat: io.Stat, since: MonotonicTime }

pub type Scanners { folder: Path, seen: Map<Text, Sighting> = Map() }

pub fn Scanners.new(folder: Path) -> Scanners { Scanners { folder } }

// Returns whether the last poll saw no page at all, finished or not.
pub fn Scanners.are_empty(self) -> Bool { @seen.is_empty() }

// Returns up to `limit` finished pages, oldest first. The caller has to move them away.
pub fn Scanners.poll(edit self, limit: Size) -> List<Sheet> {
  var entries = io.walk(@folder, enter: below => not is_temporary(below))
  entries.retain(entry => entry.stat.kind is :file and not is_temporary(entry.name))
  entries.sort_by(entry => entry.stat.modified)

  now = Clock.monotonic()
  earlier = replace(edit @seen, Map())
  var finished = List<Sheet>()
  for entry in entries {
    since = if earlier.get(entry.name) is some(last) and last.stat == entry.stat {
      last.since
    } else {
      now
    }

    @seen[entry.name] = Sighting { stat: entry.stat, since }
    if finished.size < limit
        and now - since >= settling_time
        and io.is_open_for_writing(entry.path) != true {
      finished.push(Sheet { source: entry.name, scanned_at: entry.stat.modified.moment() })
    }
  }

  finished
}

fn is_temporary(source: Str) -> Bool {
  name = source.lower_ascii()
  name.starts_with(".")
    or name.contains("/.")
    or ["~", ".tmp", ".part"].any(suffix => name.ends_with(suffix))
}
