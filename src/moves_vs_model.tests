// Drawn seasons of scans, refiles, aliases and waivers, against a plain model of where pages go.
import random
import server/scenarios { read_file, run_command, write_file }
import ./model { Edition, File, Form, Line, Page, Want }
import ./pickup { take_letters, take_ready_of }
import ./scene { files_in, in_office, moved, run_once, scan, status }

with scenarios

const last_year = "client,preparer,issuer,form\nAnn,Pat,Oak,W-2\nBo,Sam,Elm,W-2"

// The last of each isn't in last-year.csv.
const clients: List<Text> = ["Ann", "Bo", "Annie"]
const issuers: List<Text> = ["Oak", "Elm", "Oaks"]
const editions: List<Edition> = [:w2, :w2, :w2, :w2c, :k1, :k1_amended]

data Slot { client: Text, page: Page }

// `said` has the reader's client and issuer, until a refile sets or drops them.
data Sheet { text: Text, said: List<Text?>, slot: Slot?, is_duplicate: Bool = false }

// `whole` are the forms that have been whole ever since it was given.
data Waiver { client: Text, want: Want, whole: List<Form> }

// What a preparer was last handed, which of those pages they've been told are withdrawn, which
// forms they take for missing, and which waivers they've heard of.
data Handed {
  slots: Map<Size, Slot>,
  told: List<Size> = [],
  missing: List<Want> = [],
  waived: List<Want> = [],
}

data Season {
  sheets: List<Sheet> = [],
  aliases: Map<Text, Text> = Map(),
  waivers: List<Waiver> = [],
  handed: Map<Text, Handed> = Map(),
  asked: Map<Text, List<Line>> = Map(),
}

fn name_of(id: Size) -> Text { "{id.zero_pad(6)}.png" }

fn Slot.text(self) -> Text {
  "page {@page.number} of {@page.form.edition.title} from {@page.form.issuer}"
}

fn Slot.renamed(self, column: Size, name: Str) -> Slot {
  if column == 0 { return Slot { ..self, client: name } }
  Slot { ..self, page: Page { ..@page, form: Form { ..@page.form, issuer: name } } }
}

fn Sheet.path(self, id: Size) -> Text {
  "{if @slot is none { "unreadable" } else { "pages" }}/{name_of(id)}"
}

fn Season.holder(self, slot: Slot) -> Size? {
  @sheets.find_where(sheet => sheet.slot == slot and not sheet.is_duplicate)
}

fn Season.whole_forms(self, client: Str) -> List<Form> {
  @sheets
    .filter_map(sheet => sheet.slot?.page.form)
    .filter(
      form => form.numbers()
        .all(number => @holder(Slot { client, page: Page { form, number } }) is not none)
    )
}

// With no slot, the page goes to the tray.
fn Season.move(edit self, id: Size, slot: Slot?) {
  left = copy @sheets[id].slot
  if left == slot { return }
  @sheets[id].is_duplicate = slot is some(new) and @holder(new) is not none
  @sheets[id].slot = slot
  if left is some(vacated) and @holder(vacated) is none {
    if edit @sheets.first_where(sheet => sheet.slot == vacated) is some(heir) {
      heir.is_duplicate = false
    }
  }

  @waivers = @waivers.map(waiver => Waiver {
    ..waiver,
    whole: waiver.whole.filter(form => @whole_forms(waiver.client).has(form)),
  })
}

fn Season.file(self, client: Str) -> File {
  own = @sheets.filter(sheet => sheet.slot?.client == client and not sheet.is_duplicate)
  in_force = @waivers.filter(
    waiver => waiver.client == client
      and @whole_forms(client).all(form => form.want() != waiver.want or waiver.whole.has(form))
  )
  File {
    client,
    listed: [Want { family: "W-2", issuer: if client == "Ann" { "Oak" } else { "Elm" } }],
    pages: own.filter_map(sheet => sheet.slot?.page),
    waived: in_force.map(waiver => waiver.want),
  }
}

fn draw_slot(edit rng: random.Rng) -> Slot {
  form = Form { issuer: issuers[rng.below(3)], edition: editions[rng.below(editions.size)] }
  number = rng.between(1, form.edition.length)
  Slot { client: clients[rng.below(3)], page: Page { form, number } }
}

fn Season.bring(edit self, slot: Slot) -> Text {
  // The zeros tell each scan from the others.
  (id, form) = (@sheets.size, slot.page.form)
  text = "{slot.client}/{form.issuer}/{form.edition.title}/{"0".repeat(id)}{slot.page.number}"
  @sheets.push(Sheet { text, said: [slot.client, form.issuer], slot: none })
  known = slot
    .renamed(0, @aliases.get(slot.client) else slot.client)
    .renamed(1, @aliases.get(form.issuer) else form.issuer)
  @move(id, known)
  text
}

// Returns the command that does the same.
fn Season.refile(edit self, edit rng: random.Rng) -> Text {
  (id, drawn) = (rng.below(@sheets.size), draw_slot(edit rng))
  var command = "refile o {name_of(id)}"
  if rng.chance(0.2) {
    @sheets[id].said = [none, none]
    @move(id, none)
    return "{command} --tray"
  }

  has_none = @sheets[id].slot is none
  var slot = @sheets[id].slot else drawn
  if has_none or rng.chance(0.3) {
    slot.page.form.edition = drawn.page.form.edition
    slot.page.number = drawn.page.number
    command += " --form '{slot.page.form.edition.title}' --page {slot.page.number}"
  }

  for column, name in [copy clients[rng.below(2)], copy drawn.page.form.issuer] {
    if not has_none and rng.chance(0.5) { continue }
    slot = slot.renamed(column, name)
    @sheets[id].said[column] = none
    command += " --{["client", "issuer"][column]} {name}"
  }

  @move(id, slot)
  command
}

fn Season.alias(edit self, column: Size, choice: Size) -> Text {
  names = if column == 0 { clients } else { issuers }
  @aliases[names[2]] = names[choice]
  for id in 0..@sheets.size {
    if @sheets[id].said[column] == names[2] {
      @move(id, @sheets[id].slot.map(slot => slot.renamed(column, names[choice])))
    }
  }

  "alias o {["client", "issuer"][column]} {names[2]} {names[choice]}"
}

fn Season.waive_all(edit self, client: Str) {
  for line in @file(client).owed() {
    issuer = line.issuer else panic("every need here names one")
    expect run_command("waive o {client} {line.want.family} --issuer {issuer}").exit_code == 0
    @waivers.push(Waiver { client, want: line.want, whole: @whole_forms(client) })
  }
}

fn Season.rows(self) -> List<Text> {
  List.filled_by(@sheets.size, id => {
    slot = @sheets[id].slot else return "{name_of(id)} unreadable put there by hand"
    place = if @sheets[id].is_duplicate { "duplicate" } else { "form" }
    "{name_of(id)} {place} {slot.client}: {slot.text()}"
  })
}

fn rows_of(command: Str) -> List<Text> {
  moved(command).map(row => copy row.trim_suffix(" (replaced)"))
}

fn Season.give_a_command(edit self, edit rng: random.Rng) {
  before = @rows()
  command = match rng.below(6) {
    0 => return @waive_all(clients[rng.below(2)])
    1 | 2 => @alias(rng.below(2), rng.below(3))
    else => @refile(edit rng)
  }

  expect rows_of(command) == @rows().filter(row => not before.has(row))
}

fn Season.check_client(edit self, client: Str, row: Str) {
  file = @file(client)
  shown = row.cut_text("missing ").1?.split_text("; ").map(item => copy item) else []
  expect shown.sorted() == file.owed().map(line => copy line.text).sorted()

  slots = Map.of(file.contents(), page => {
    slot = Slot { client, page }
    (@holder(slot) else panic("it's in a form"), slot)
  })

  last = @handed.get(client) else Handed { slots: Map() }
  gone = last.slots.keys().filter(id => @holder(last.slots[id]) != id)
  new_waivers = file.excused().filter(want => not last.waived.has(want))
  still_awaited = last.missing.filter(want => not new_waivers.has(want))
  is_in_doubt = not last.told.is_empty() or not still_awaited.is_empty()
  is_due =
    file.owed().is_empty() and (not @handed.has(client) or last.slots != slots or is_in_doubt)
  news = if is_due { gone } else { gone.filter(id => not last.told.has(id)) }
  lines = news.map(id => "{last.slots[id].text()} ({@sheets[id].path(id)})")
  pages = slots.keys().map(id => @sheets[id].text).sorted()
  taken = take_ready_of(client)
  withdrawn = taken.flat_map(one => one.items()).filter(item => item.heading == "Withdrawn:")
  expect withdrawn.map(item => item.text).sorted() == lines.sorted()
  expect taken.filter(one => one.kind is :file).map(one => one.pages)
    == if is_due { [pages] } else { [] }

  if is_due {
    @handed[client] = Handed { slots, waived: file.excused() }
  } else if edit @handed.get(client) is some(handed) {
    handed.told.extend(news)
    handed.waived.extend(new_waivers)
    handed.missing = still_awaited + file.owed().map(line => line.want)
  }
}

fn Season.check_letters(edit self, client: Str) {
  var file = File { ..@file(client), asked: @asked.get(client) else [] }
  expect take_letters(client) == [file.ask()].filter_map(letter => letter)
  @asked[client] = file.asked
}

test "however pages are moved, the office agrees with a plain model" (seed: u32) {
  set_time_limit(120s)
  in_office(() => {
    var rng = random.new(seed), season = Season {}
    write_file("o/last-year.csv", last_year)
    for day in 0..12 {
      if day % 4 == 0 {
        stack = List.filled_by(3, _ => season.bring(draw_slot(edit rng)))
        scan("a", stack.map(text => text[..]))
      } else {
        for _ in 0..rng.between(1, 3) { season.give_a_command(edit rng) }
      }

      run_once("--readers 1")
      expect rows_of("pages o") == season.rows()
      expect files_in("pages").size + files_in("unreadable").size == season.sheets.size
      for id, sheet in season.sheets { expect read_file("o/{sheet.path(id)}") == sheet.text }
      report = status()
      for at, client in clients[..2] {
        season.check_client(client, report.lines()[at + 1])
        season.check_letters(client)
      }
    }
  })
}
