// When a client gets another letter, judged only by what the last one said and what they sent.
import json
import random
import ./books { Books, Event, Reading }
import ./ledger { FormId, Label }
import ./letters
import ./lists
import ./names { Name }
import ./owed { Item }
import ./papers
import ./practice { Practice }
import ./samples

// No form implies another, since that may rightly bring a letter.
const forms_csv = "form,pages,corrects\nA,3,\nAc,2,A\nB,2,"
const issuers: [Str] = ["Oak", "Elm", "Ash"]

data Client { current: lists.Lists, records: Books = Books() }

fn Client.view(self) -> Practice { Practice { lists: @current, books: @records } }

fn Client.owed(self) -> List<Item> { owed.items(@current.types, @view().checklist(Name("Ann"))) }

fn Client.is_due_a_letter(self) -> Bool {
  letters.has_unasked_page(@view(), @view().checklist(Name("Ann")))
}

fn Client.bring(edit self, reading: Reading) {
  samples.add_read_page(edit @records, reading.client, reading.issuer, reading.form, reading.page)
}

fn Client.bring_any_page(edit self, edit rng: random.Rng) {
  form = ["A", "Ac", "B"][rng.below(3)]
  page = rng.between(1, @current.types[Name(form)].pages)
  @bring(Reading { client: "Ann", issuer: issuers[rng.below(3)], form, page })
}

// Records a letter, and returns the pages that answer it, in any order.
fn Client.ask(edit self, edit rng: random.Rng) -> List<Reading> {
  var answer = List<Reading>()
  for item in @owed() {
    issuer: Text = item.issuer()?.key else issuers[rng.below(3)]
    form = @view().spell(item.begun?.id.form_type else item.need.original)
    for page in item.missing_numbers(@current.types) {
      answer.push(Reading { client: "Ann", issuer, form, page })
    }
  }

  @records.apply(letters.event(@current.types, @view().checklist(Name("Ann"))))
  rng.shuffle(edit answer)
  answer
}

fn draw_client(edit rng: random.Rng) -> Client {
  rows = rng.sample(["Oak,A", "Elm,A", ",A", "Oak,B", ",B"], Size(rng.between(1, 3)))
  last_year = "client,preparer,issuer,form\n{rows.map(row => "Ann,Pat,{row}\n").join("")}"
  var client = Client { current: lists.parse(forms_csv, last_year) }
  for _ in 0..rng.below(3) { client.bring_any_page(edit rng) }
  client
}

test "a client who sends only what was asked for gets no second letter" (seed: u32) {
  var rng = random.new(seed)
  var client = draw_client(edit rng)
  for page in client.ask(edit rng) {
    client.bring(page)
    expect not client.is_due_a_letter()
  }

  expect client.owed().is_empty()
}

test "whatever else they send, a client who has answered in full is asked for what's left" (
  seed: u32,
) {
  var rng = random.new(seed)
  var client = draw_client(edit rng)
  for page in client.ask(edit rng) {
    if rng.chance(0.3) { client.bring_any_page(edit rng) }
    client.bring(page)
  }

  expect client.is_due_a_letter() == not client.owed().is_empty()
}

// Returns whether a line of these letters asks for the page, or for the whole of its form.
fn Client.reads_of(self, lines: [Text], page: Label) -> Bool {
  form = "{@view().spell(page.form.form_type)} from {@view().spell(page.form.issuer)}"
  lines.any(line => {
    (numbers, some(named)) = line.cut_text(" of ") else return line == form
    named == form and numbers.words().any(word => word.trim_suffix(",") == "{page.number}")
  })
}

// Every need has to name its issuer.
fn Client.missing_pages(self) -> List<Label> {
  @view().checklist(Name("Ann")).missing.flat_map(need => {
    issuer = need.issuer else panic("it names one")
    correction = FormId { client: Name("Ann"), issuer, form_type: Name("Ac") }
    is_corrected =
      need.original == Name("A") and @records.ledger.forms_of(Name("Ann")).has(correction)
    form = if is_corrected { correction } else { FormId { ..correction, form_type: need.original } }
    List
      .filled_by(@current.types[form.form_type].pages, index => Label { form, number: index + 1 })
      .filter(page => @records.ledger.find(page) is none)
  })
}

test "however pages come and go, a letter is due just when none has asked for a missing one" (
  seed: u32,
) {
  last_year = "client,preparer,issuer,form\nAnn,Pat,Oak,A\nAnn,Pat,Elm,B"
  var rng = random.new(seed), lines = List<Text>()
  var client = Client { current: lists.parse(forms_csv, last_year) }
  for _ in 0..40 {
    scanned = client.records.scans.size
    if scanned > 0 and rng.chance(0.4) {
      client.records.apply(:put_in_tray(rng.below(scanned)))
    } else if rng.chance(0.1) {
      client.current.types[Name(["A", "Ac", "B"][rng.below(3)])].pages += 1
    } else {
      client.bring_any_page(edit rng)
    }

    is_due = client.is_due_a_letter()
    expect is_due == not client.missing_pages().all(page => client.reads_of(lines, page))
    if is_due and rng.chance(0.5) {
      letter = papers.letter(client.view(), client.view().checklist(Name("Ann")))
      listed = letter.lines().filter_map(line => copy line.strip_prefix("  - "))
      expect client.missing_pages().all(page => client.reads_of(listed, page))
      lines.append(listed)
      _ = client.ask(edit rng)
    }
  }
}

test "a letter whose pages an older journal doesn't have is repeated once, unless it was for all" {
  (begun, is_repeated) = each((`,"begun":{"key":"b"}`, true), ("", false))
  last_year = "client,preparer,issuer,form\nAnn,Pat,Oak,B"
  var rng = random.new(1), client = Client { current: lists.parse(forms_csv, last_year) }
  client.bring(Reading { client: "Ann", issuer: "Oak", form: "B", page: 1 })
  gap = `{"need":{"original":{"key":"b"},"issuer":{"key":"oak"}}` + begun + "}"
  client.records.apply(json.decode_saved<Event>(`{"requested":[{"key":"ann"},[` + gap + "]]}"))
  expect client.is_due_a_letter() == is_repeated
  _ = client.ask(edit rng)
  expect not client.is_due_a_letter()
}
