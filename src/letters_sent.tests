// When the running worker asks clients for what's missing.
import file_details
import system
import server/scenarios { move_clock, read_file, remove_file, start_command, wait, write_file }
import ./pickup { take_letters }
import ./samples
import ./scene { files_in, in_office, moved, run, run_once, scan }

with scenarios

test "each remaining client gets one letter, with all that's missing" {
  in_office(() => {
    scan("front", ["Ann/Oak/K-1/1", "Ann/Bank/1099-SA/1", "Ann/Bank/1098/1"])
    run_once()
    expect files_in("requests") == ["0001-ann.txt", "0002-bo.txt"]
    expect read_file("o/requests/0001-ann.txt") == """
      Dear Ann,

      To prepare your tax return, we still need:
        - W-2 from Acme
        - page 2 of K-1 from Oak
        - 5498-SA from Bank
        - Tax bill

      Please send what you have, and tell us if anything here doesn't apply this year.

      Pat

      """
  })
}

test "a client is asked again only if something new is missing" {
  in_office(() => {
    run_once()
    for letter in files_in("requests") { remove_file("o/requests/{letter}") }
    scan("front", ["Ann/Acme/W-2/1", "Bo/Bank/1099-SA/1"])
    run_once()
    run_once()
    expect files_in("requests") == ["0003-bo.txt"]
    expect read_file("o/requests/0003-bo.txt") is some(letter)
      and letter.contains("  - W-2 from Acme\n  - W-2 from Elm\n  - 5498-SA from Bank\n")
  })
}

test "a form that may come from anyone isn't asked for twice" {
  in_office(() => {
    scan("front", ["Ann/Bank/1098/1", "Ann/Town/Tax bill/1"])
    run_once()
    expect read_file("o/requests/0001-ann.txt") is some(letter) and letter.count("Tax bill") == 1
    expect scenarios.run_command("waive o Ann 'Tax bill'").exit_code == 0
    expect not scene.status().contains("Tax bill")
  })
}

test "a client who sends half of a form isn't asked for it again, unless it's a correction" {
  in_office(() => {
    run_once()
    scan("front", ["Ann/Oak/K-1/1"])
    run_once()
    expect files_in("requests") == ["0001-ann.txt", "0002-bo.txt"]

    scan("front", ["Ann/Oak/K-1 amended/1"])
    run_once()
    expect read_file("o/requests/0003-ann.txt") is some(letter)
      and letter.contains("  - page 2 of K-1 amended from Oak\n")
  })
}

test "a client who sends half of anyone's form isn't asked again, until another's comes whole" {
  in_office(() => {
    scan("front", ["Ann/Bank/1098/1"])
    run_once()
    scan("front", ["Ann/Town/Tax bill/1"])
    run_once()
    expect files_in("requests") == ["0001-ann.txt", "0002-bo.txt"]

    // That answers the letter, so nobody has asked for the rest of Town's.
    scan("front", ["Ann/City/Tax bill/1", "Ann/City/Tax bill/2"])
    run_once()
    expect read_file("o/requests/0003-ann.txt") is some(letter)
      and letter.contains("  - page 2 of Tax bill from Town\n")
  })
}

test "a page that has been read isn't asked for, even if anyone's form would do" {
  in_office(() => {
    scan("front", ["Ann/Town/Tax bill/1"])
    run_once()
    expect scenarios.run_command("waive o Ann 'Tax bill'").exit_code == 0
    scan("front", ["Ann/Bank/1098/1"])
    run_once()
    expect read_file("o/requests/0003-ann.txt") is some(letter)
      and letter.contains("  - page 2 of Tax bill from Town\n")
    expect scenarios.run_command("waive o Ann 'Tax bill' --issuer Town").exit_code == 0
    expect not scene.status().contains("Tax bill")
  })
}

// Runs the worker, takes away its letters, and returns what each asks for.
fn letters_after_a_run() -> List<Text> {
  run_once("--readers 1")
  (take_letters("Ann") + take_letters("Bo")).map(items => items.join("; "))
}

fn after_asking_for_page_2(scene: fn()) {
  in_office(() => {
    write_file("o/last-year.csv", "client,preparer,issuer,form\nAnn,Pat,Oak,K-1\nBo,Sam,Oak,K-1")
    scan("a", ["Ann/Oak/K-1/1", "Bo/Oak/K-1/2"])
    expect letters_after_a_run() == ["page 2 of K-1 from Oak", "page 1 of K-1 from Oak"]
    scene()
  })
}

test "a client who was asked for one page is asked for another that's refiled away" {
  after_asking_for_page_2(() => {
    expect moved("refile o 000000.png --client Bo")
      == ["000000.png form Bo: page 1 of K-1 from Oak"]
    scan("a", ["Ann/Oak/K-1/2"])
    expect letters_after_a_run() == ["page 1 of K-1 from Oak"]
    expect letters_after_a_run().is_empty()
  })
}

test "a client who was asked for one page is asked again when the form gets longer" {
  after_asking_for_page_2(() => {
    write_file("o/forms.csv", samples.forms_csv.replace("\nK-1,2", "\nK-1,3"))
    expect letters_after_a_run() == ["pages 2, 3 of K-1 from Oak", "pages 1, 3 of K-1 from Oak"]
    scan("a", ["Ann/Oak/K-1/2"])
    expect letters_after_a_run().is_empty()
  })
}

test "a letter for a whole form asks for all its pages, however many there turn out to be" {
  in_office(() => {
    expect letters_after_a_run().size == 2
    scan("a", ["Ann/Oak/K-1/1"])
    write_file("o/forms.csv", samples.forms_csv.replace("\nK-1,2", "\nK-1,3"))
    expect letters_after_a_run().is_empty()
  })
}

test "a letter for the rest of one issuer's form doesn't ask for another's, or for anyone's" {
  (how, line) = each(("--issuer City", "page 2 of Tax bill from City"), ("--tray", "Tax bill"))
  in_office(() => {
    for issuer in ["Town", "City"] {
      write_file("o/last-year.csv", "client,preparer,issuer,form\nAnn,Pat,{issuer},Tax bill")
      expect scenarios.run_command("waive o Ann 'Tax bill'").exit_code == 0
    }

    write_file("o/last-year.csv", "client,preparer,issuer,form\nAnn,Pat,,Tax bill")
    scan("a", ["Ann/Town/Tax bill/1"])
    expect letters_after_a_run() == ["page 2 of Tax bill from Town"]
    _ = moved("refile o 000000.png {how}")
    expect letters_after_a_run() == [line]
  })
}

test "nobody is asked while any page is unread" {
  in_office(() => {
    scan("front", ["smudged", "Bo/Acme/W-2/1", "Bo/Elm/W-2/1"])
    _ = start_command("{run} --readers 1 --tries 1 --ask-after 0s")
    wait(70s)
    expect files_in("requests").is_empty()
    wait(10s)
    expect files_in("requests") == ["0001-ann.txt"]
  })
}

test "nobody is asked for a page that's lying in a scanner's folder" {
  in_office(() => {
    _ = start_command("{run} --ask-after 0s")
    wait(1.5s)
    scan("front", ["Bo/Acme/W-2/1", "Bo/Elm/W-2/1"])
    wait(1m)
    expect files_in("requests") == ["0001-ann.txt"]
  })
}

test "a client who has just been added to the list has four hours to bring their paper" {
  in_office(() => {
    _ = start_command(run)
    wait(5s)
    move_clock(3h)
    write_file("o/last-year.csv", "{scene.last_year}\nCy,Sam,Oak,W-2")
    wait(5s)
    move_clock(3h)
    wait(5s)
    expect files_in("requests").is_empty()
    move_clock(1h)
    wait(5s)
    expect files_in("requests").size == 3
  })
}

test "a client is asked four hours after their last page" {
  in_office(() => {
    _ = start_command(run)
    wait(5s)
    move_clock(3h)
    scan("front", ["Ann/Acme/W-2/1"])
    wait(10s)
    expect files_in("requests").is_empty()

    move_clock(3h)
    wait(5s)
    expect files_in("requests") == ["0001-bo.txt"]
    move_clock(1h)
    wait(5s)
    expect files_in("requests") == ["0001-bo.txt", "0002-ann.txt"]
  })
}

test "scheduled runs write to a client who has sent nothing" {
  in_office(() => {
    for _ in 0..4 {
      run_once("--ask-after 5s")
      wait(2s)
    }

    expect files_in("requests") == ["0001-ann.txt", "0002-bo.txt"]
  })
}

test "on any schedule, the first run that's four hours after a list's last edit sends the letters" {
  (interval, edited_after_run) = (each(45m, 3h, 24h), each(0..3))
  path = "o/{each("forms.csv", "last-year.csv")}"
  in_office(() => {
    var since_edit = 0s, is_due = false
    for number in 0..9 {
      run_once("--ask-after 4h")
      is_due = is_due or since_edit >= 4h
      expect files_in("requests").size == if is_due { 2 } else { 0 }
      if number == edited_after_run {
        write_file(path, read_file(path) else panic("it's a list"))
        since_edit = 0s
      }

      wait(interval)
      since_edit += interval
    }
  })
}

test "a worker that keeps running counts the wait from its start, however old the lists are" {
  in_office(() => {
    wait(24h)
    _ = start_command(run)
    wait(1m)
    expect files_in("requests").is_empty()
  })
}

test "a list that's dated far in the future counts from the start of the run" {
  in_office(() => {
    future = system.FileTime.from_seconds(13_000_000_000)
    scenarios.main_host().run_function(() => file_details.set_times("o/forms.csv", future, future))
    wait(24h)
    run_once("--ask-after 4h")
    expect files_in("requests").is_empty()
    run_once("--ask-after 1s")
    expect files_in("requests").size == 2
  })
}
