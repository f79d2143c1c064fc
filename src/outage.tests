import random
import server/scenarios { run_command, start_command, wait }
import ./scene { files_in, in_office, run, run_once, scan, status }

fn torn(count: Size) -> List<Str> { List.filled(count, "torn") }

test "a reader that's down stops the worker at the tenth page, and nobody is asked" with scenarios {
  (page, unread) = (each("torn", "smudged"), each(0, 2))
  options = "{each("--once", "--ask-after 0s")} --tries {each(1, 3)} --readers {each(1, 4, 12)}"
  in_office(() => {
    scan("front", List.filled(10 + unread, page))
    worker = start_command("{run} --timeout 6s {options}")
    expect worker.wait_for_exit(10m) == 1 and worker.stderr().contains("reader seems to be down")
    expect status().ends_with("0 in forms, 0 duplicate, 10 unreadable, {unread} unread\n")
    expect files_in("unreadable").size == 10 and files_in("requests").is_empty()
  })
}

test "once the reader seems to be down, it's given no other page" with scenarios {
  in_office(() => {
    scan("front", torn(10) + ["Bo/Elm/W-2/1"])
    expect run_command("{run} --once --tries 1 --readers 1").exit_code == 1
    expect Exec.calls.count(call => call[0] == "ocr") == 10
  })
}

test "any answer resets the count" with scenarios {
  in_office(() => {
    scan("front", torn(9) + [each("Bo/Elm/W-2/1", "Bo/Elm/W-9/1", "doodle")] + torn(9))
    run_once("--tries 1 --readers 1")
    expect status().ends_with(" 0 unread\n")
  })
}

test "bad pages don't count if another was answered between their tries" with scenarios {
  in_office(() => {
    scan("front", torn(12) + ["Bo/Elm/W-2/1"])
    run_once("--tries 2 --readers 12")
    expect status().ends_with("1 in forms, 0 duplicate, 12 unreadable, 0 unread\n")
  })
}

test "pages that hang don't count if another was answered meanwhile" with scenarios {
  in_office(() => {
    scan("front", List.filled(12, "smudged") + ["Bo/Elm/W-2/1"])
    run_once("--tries 1 --readers 13")
    expect status().ends_with("1 in forms, 0 duplicate, 12 unreadable, 0 unread\n")
  })
}

test "an outage is noticed after a good morning, and a restart counts from zero" with scenarios {
  in_office(() => {
    worker = start_command("{run} --tries 1")
    scan("front", ["Bo/Elm/W-2/1"])
    wait(1m)
    scan("front", torn(19))
    expect worker.wait_for_exit(10m) == 1
    run_once("--tries 1")
    expect status().ends_with("1 in forms, 0 duplicate, 19 unreadable, 0 unread\n")
  })
}

type Step = tried(PageId) | answered | used_up(PageId)

// Counts the pages that were used up with no answer since their first try.
fn count_lost(history: [Step]) -> Int {
  history.count(
    step => step is :used_up(page)
      and history.find(:tried(page)) is some(first_try)
      and not history[first_try..].has(:answered)
  )
}

test "however tries and answers overlap, the count agrees with the whole history" (seed: u32) {
  var rng = random.new(seed), watch = Watch(), history = List<Step>(), open = List<PageId>()
  for new_page in 0..120 {
    if open.is_empty() or rng.chance(0.4) {
      open.push(new_page)
      watch.note_try(new_page)
      history.push(:tried(new_page))
      continue
    }

    at = rng.below(open.size)
    match rng.below(20) {
      0 => {
        watch.note_answer(open.remove(at))
        history.push(:answered)
      }
      1..=5 => {
        watch.note_try(open[at])
        history.push(:tried(open[at]))
      }
      else => {
        history.push(:used_up(open[at]))
        watch.note_last_failure(open.remove(at))
      }
    }

    expect watch.is_down() == (count_lost(history) >= 10)
  }
}
