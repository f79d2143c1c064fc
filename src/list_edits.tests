// What happens when the lists change in the middle of a season.
import file_details
import tasks
import server/scenarios { main_host, remove_file, run_command, start_command, wait, write_file }
import ./samples
import ./scene { files_in, in_office, last_year, run, run_once, scan, status }

with scenarios

test "a form that's added to the list holds a file, until it's taken off again" {
  in_office(() => {
    _ = start_command(run)
    scan("front", ["Bo/Acme/W-2/1", "Bo/Elm/W-2/1"])
    wait(5s)
    write_file("o/last-year.csv", "{last_year}\nBo,Sam,Oak,K-1")
    wait(30s)
    expect files_in("ready").is_empty()

    write_file("o/last-year.csv", last_year)
    wait(5s)
    expect files_in("ready/sam").size == 3
  })
}

test "a mistake in a list is logged once, and holds back deliveries but not reading" {
  in_office(() => {
    worker = start_command(run)
    wait(1s)
    write_file("o/last-year.csv", "{last_year}\nCy,Sam,Oak,W2")
    scan("front", ["Bo/Acme/W-2/1", "Bo/Elm/W-2/1", "Cy/Oak/W-2/1"])
    wait(30s)
    expect files_in("ready").is_empty() and Exec.calls.count(call => call[0] == "ocr") == 3
    expect worker.stderr()
      == "nothing will go out until this is mended: last-year.csv: W2 isn't in forms.csv\n"

    write_file("o/last-year.csv", "{last_year}\nCy,Sam,Oak,W-2")
    wait(5s)
    expect files_in("ready/sam/0001-bo").size == 3 and files_in("ready/sam/0002-cy").size == 2
  })
}

test "a page of a new type doesn't go to the tray because the other list has a mistake" {
  in_office(() => {
    _ = start_command(run)
    wait(5s)
    write_file("o/forms.csv", "{samples.forms_csv}\n1099-DIV,1,,")
    write_file("o/last-year.csv", "{last_year}\nCy,Sam,Oak,W2")
    scan("front", ["Bo/Acme/W-2/1", "Bo/Elm/W-2/1", "Bo/Oak/1099-DIV/1"])
    wait(1m)
    write_file("o/last-year.csv", last_year)
    wait(10s)
    expect files_in("unreadable").is_empty() and files_in("ready/sam").size == 4
  })
}

test "whenever forms.csv was saved, a page that's read afterward is judged by it" {
  (edited_after, mistake_lasts) = (1s * each(0..7), each(0s, 3s, 1m))
  (row, page) = each(("K-1,3,,", "Bo/Oak/K-1/3"), ("K-1,2,,\n1099-DIV,1,,", "Bo/Oak/1099-DIV/1"))
  in_office(() => {
    _ = start_command(run)
    wait(5s)
    scan("front", [page, "Bo/Oak/W-9/1"])
    wait(edited_after)
    write_file("o/forms.csv", samples.forms_csv.replace("K-1,2,,", row))
    write_file("o/last-year.csv", "mistake")
    wait(mistake_lasts)
    write_file("o/last-year.csv", last_year)
    wait(15s)
    expect status().ends_with("2 pages: 1 in forms, 0 duplicate, 1 unreadable, 0 unread\n")
    expect Exec.calls.count(call => call[0] == "ocr") == 2
  })
}

fn set_mode(path: Path, mode: Int) {
  main_host().run_function(() => file_details.chmod(path, mode))
}

test "a list that couldn't be read is taken up once it can be" {
  in_office(() => {
    worker = start_command(run)
    wait(5s)
    write_file("o/last-year.csv", "{last_year}\nCy,Sam,Oak,W-2")
    set_mode("o/last-year.csv", 0)
    scan("front", ["Cy/Oak/W-2/1"])
    wait(30s)
    expect files_in("ready").is_empty() and worker.stderr().count("until this is mended") == 1

    set_mode("o/last-year.csv", 0x1a4)
    wait(5s)
    expect files_in("ready/sam/0001-cy").size == 2
  })
}

type Trouble = mistake | removed | not_readable | out_of_reach

test "whatever is wrong with a list, it's logged once, and files wait just until it's mended" {
  (trouble, name) = (each(Trouble.all), each("forms.csv", "last-year.csv"))
  (is_just_saved, lasts) = (each(false, true), each(30s, 5m))
  (path, text) = ("o/{name}", if name == "forms.csv" { samples.forms_csv } else { last_year })
  in_office(() => {
    worker = start_command(run)
    scan("front", ["Bo/Acme/W-2/1", "Bo/Elm/W-2/1"])
    wait(5s)

    // A list that isn't edited needn't be read again.
    if is_just_saved or trouble is :not_readable { write_file(path, "{text}\n") }
    match trouble {
      :mistake => write_file(path, "mistake")
      :removed => remove_file(path)
      :not_readable => set_mode("o/{name}", 0)
      :out_of_reach => main_host().edit_disk(disk => disk.denied.push(path))
    }

    wait(lasts)
    expect files_in("ready").is_empty() and worker.stderr().count("until this is mended") == 1

    match trouble {
      :mistake | :removed => write_file(path, text)
      :not_readable => set_mode("o/{name}", 0x1a4)
      :out_of_reach => main_host().edit_disk(disk => disk.denied.clear())
    }

    wait(5s)
    expect files_in("ready/sam/0001-bo").size == 3
  })
}

test "a worker that starts while a list is half saved releases no file by it" {
  in_office(() => {
    scan("front", ["Bo/Acme/W-2/1"])
    run_once()
    write_file("o/last-year.csv", last_year.trim_suffix("Bo,Sam,Elm,W-2"))
    _ = start_command("{run} --once")
    wait(1s)
    write_file("o/last-year.csv", last_year)
    wait(10s)
    expect files_in("ready").is_empty()
  })
}

test "wherever and whenever a save pauses, nothing goes out by the half that's there" {
  (name, text) = each(("forms.csv", samples.forms_csv), ("last-year.csv", last_year))
  half = text.lines()[..each(1..text.lines().size)].join("\n")
  starts_after = each(0s, 1.5s, 3.1s, 4.4s)  // The half is there from 3 s to 4.5 s.
  in_office(() => {
    scan("front", ["Bo/Acme/W-2/1", "Ann/Acme/W-2/1"])
    run_once()
    _ = tasks.all(
      () => {
        wait(3s)
        write_file("o/{name}", half)
        wait(1.5s)
        write_file("o/{name}", text)
      },
      () => {
        wait(starts_after)
        _ = start_command("{run} --ask-after 0s --pause 1s")
      },
    )
    wait(10s)
    expect files_in("ready").is_empty() and files_in("requests").size == 2
  })
}

test "the catalog can't drop a page that has been filed" {
  in_office(() => {
    scan("front", ["Ann/Oak/K-1/2"])
    run_once()
    write_file("o/forms.csv", samples.forms_csv.replace("\nK-1,2", "\nK-1,1"))
    expect run_command(run).stderr
      == "intake: forms.csv: it has no page 2 of K-1, but one has been filed\n"
  })
}

test "a running worker hands over no form that an edit has cut short" {
  in_office(() => {
    _ = start_command(run)
    scan("front", ["Ann/Oak/K-1/1", "Ann/Oak/K-1/2", "Ann/Acme/W-2/1"])
    wait(10s)
    write_file("o/forms.csv", samples.forms_csv.replace("\nK-1,2", "\nK-1,1"))
    wait(1m)
    expect files_in("ready").is_empty()
  })
}
