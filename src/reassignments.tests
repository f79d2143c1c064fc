// How the preparer who has a file hears that it goes to another.
import random
import server/scenarios { read_file, remove_file, run_command, write_file }
import ./pickup { take_ready }
import ./scene { in_office, moved, run, run_once, scan }

with scenarios

fn list_under(preparer: Str) {
  write_file("o/last-year.csv", "client,preparer,issuer,form\nAnn,{preparer},Acme,W-2\nBo,Sam,,K-1")
}

// Pat has Ann's file, which is delivery 1. Bo's letter is 2.
fn after_handover(scene: fn()) {
  in_office(() => {
    list_under("Pat")
    scan("a", ["Ann/Acme/W-2/1"])
    run_once()
    expect take_ready() == [file_for("pat")]
    scene()
  })
}

fn file_for(preparer: Str) -> Text { "{preparer}: Forms: - W-2 from Acme" }

fn wait_for_ann(preparer: Str) { expect run_command("wait o Ann {preparer}").exit_code == 0 }

test "a preparer is told before their file goes to another, and then hears no more" {
  after_handover(() => {
    wait_for_ann("Kim")
    run_once()
    expect read_file("o/ready/pat/0003-ann-notice.txt") == """
      Notice about the tax file of Ann, for Pat
      This is new since the file was handed over.

      Reassigned:
        - the file goes to Kim

      """
    expect take_ready()[1..] == [file_for("kim")]

    _ = moved("refile o 000000.png --client Bo")
    run_once()
    expect take_ready() is [notice] and notice.starts_with("kim: Now missing:")
  })
}

// This goes only by what the preparers get, and not by when anything is due.
test "however a file changes hands, the one who has it is told once, just before" (seed: u32) {
  after_handover(() => {
    var rng = random.new(seed), holder: Text = "pat", is_in_tray = false
    for _ in 0..10 {
      for _ in 0..rng.between(1, 2) {
        preparer = ["Pat", "Kim", "Lee"][rng.below(3)]
        match rng.below(6) {
          0 => wait_for_ann(preparer)
          1 | 2 => {
            fields = "--client Ann --issuer Acme --form W-2 --page 1"
            _ = moved("refile o 000000.png {if is_in_tray { fields } else { "--tray" }}")
            is_in_tray = not is_in_tray
          }
          else => list_under(preparer)
        }
      }

      run_once()
      var named = List<Text>()
      for paper in take_ready() {
        reader = paper.cut(':').0
        if paper.starts_with(file_for(reader)) {
          expect named == if reader == holder { [] } else { [copy reader] }
          (holder, named) = (reader, [])
        } else {
          expect reader == holder
          rests = paper.lower_ascii().split_text("the file goes to ")
          for rest in rests[1..] { named.push(rest.cut(' ').0) }
        }
      }

      expect named.is_empty()
    }
  })
}

const to_kim = "pat: Reassigned: - the file goes to Kim"

test "wherever the worker is killed, the notice goes out once, and before the file" {
  set_time_limit(120s)
  after_handover(() => {
    list_under("Kim")
    _ = simulate(only: [:crash], () => run_command("{run} --once"))
    taken = take_ready()
    run_once()
    expect taken + take_ready() == [to_kim, file_for("kim")]
  })
}

test "if the file doesn't go where its preparer was told, they hear where it does go" {
  (next, papers) = each(
    ("Kim", file_for("kim")),
    ("Pat", file_for("pat")),
    ("Lee", "pat: Reassigned: - the file goes to Lee; {file_for("lee")}"),
  )
  after_handover(() => {
    // Without its page, the handover fails just after the notice.
    remove_file("o/pages/000000.png")
    wait_for_ann("Kim")
    expect run_command("{run} --once").exit_code == 1 and take_ready() == [to_kim]

    write_file("o/pages/000000.png", "Ann/Acme/W-2/1")
    wait_for_ann(next)
    run_once()
    expect take_ready().join("; ") == papers
  })
}
