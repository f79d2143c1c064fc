# Tax Paper Intake

A worker that turns several scanners' pages into clients' tax files. It has slow helpers read the pages, assembles forms, replaces the corrected ones, and checks them against last year's list. Complete files go to preparers, who get a notice of any later news, and each remaining client gets one letter about what's missing.

## Try it

    stet build
    cp -R demo/office tmp/office
    tmp/main wait tmp/office "Ann Lee" Pat
    tmp/main run tmp/office --reader demo/reader --once --timeout 2s --tries 1
    tmp/main status tmp/office
    tmp/main pages tmp/office --only duplicate
    tmp/main waive tmp/office "Cy Diaz" 1098
    tmp/main refile tmp/office 000000.txt --tray
    tmp/main alias tmp/office issuer "Acme Inc." Acme
    tmp/main retry tmp/office

Without `--once`, the worker runs until it's stopped, and the other commands work beside it. It's safe to kill, and `run --help` lists its options. A command exits with 1 if it fails, and 2 for a wrong command line.

## The office

An office is a folder for one season. You write the two lists, and may edit them at any time, even in the middle of a batch of deliveries.

| Path | What it holds |
|-|-|
| forms.csv | `form,pages,corrects,implies`. A corrected edition has its own row, as in `W-2c,1,W-2,`. `implies` lists other forms that are then expected, as in `5498-SA; Property tax bill from anyone`. Without "from anyone", they come from the same issuer |
| last-year.csv | `client,preparer,issuer,form`, with a row for each expected form. An empty issuer means anyone |
| scanners/NAME/ | Where each scanner puts its pages, one to a file |
| ready/PREPARER/ | A folder for each complete file, with its pages and a cover sheet, and notices, as in `0004-ann-lee-notice.txt`. Take them away as you like |
| requests/ | The letters to send. Take these away too |
| unreadable/ | The tray. `retry` has its failed pages read again, and `refile` files one by hand. A file that you move to a scanner's folder counts as a new page, and its old entry stays |
| pages/, staging/, journal, lock | The worker's own |

**The reader** is any program that takes a page's path, prints `{"client":"Ann Lee","issuer":"Acme","form":"W-2","page":1}` and exits with 0. What it has printed by then is its answer. Any process that it has started is stopped when it exits or times out, so it has to wait for one that carries its answer: `ocr | tee log` does, but `exec > >(tee log)` doesn't. If it times out or fails, the page is tried again, up to `--tries` in all. Any other answer, or a page that forms.csv doesn't have, goes straight to the tray.

**If the reader is down,** the worker stops after 10 pages. A page counts if it uses up its tries, and the reader has given no answer to any page, usable or not, since that page's first try. Any answer resets the count, and so does a restart. When the tenth is in the tray, the worker sends nothing more, says so and exits with 1, and the other pages stay unread. Ten bad pages in a row look the same.

**To recover from an outage,** mend the reader, run `retry OFFICE`, and then start the worker if it has stopped. If you start it first, clients may be asked for pages that are in the tray.

**`retry`** sends back the tray's pages that have no fields, as when the reader timed out, failed or gave an answer that was no use, and lists them as `pages` would. Each is unread again under the same name, its file leaves unreadable/, and the worker reads it with all its tries, even if it's already running. One that fails again returns to the tray, for a later `retry`. Pages that were `put there by hand` stay, so use `refile --tray` to keep a blank sheet out of it. A page whose file is gone stays too.

**A cover** lists the file's forms, and then the pages that are withdrawn from the last handover, and what the preparer doesn't get: waived forms, the pages that are held for them, duplicates, and the pages in the tray that the reader said were this client's. `status` counts those last, as in `handed over (1 in the tray)`.

**A notice** goes to the preparer of the last handover if the file isn't due again, but now lacks a form or has something new for its cover. It lists only what's new. They also get a notice of withdrawn pages if its client has left last-year.csv.

**Before a file goes to another preparer,** the one who has it gets a notice with any withdrawn pages, and `Reassigned:` with who gets it. Once it has gone they hear no more, unless it comes back.

**When a file is complete again** after a notice of `Now missing:`, it's handed over again, even with the same pages, unless a notice of waivers answers all that was called missing. If it goes to another preparer, the notice to the one who was told has `Complete again:` in place of `Reassigned:`.

**A letter** lists all that a client's file lacks. It goes out when a page is missing that no letter has asked for, no page is unread, and `--ask-after` has passed since the client's last page. For a client with no pages, the wait counts from the worker's start, or with `--once` from when a list was last changed. Either way, an edit of either list starts it over.

**What's read first.** Pages that a scanner feeds without a `--pause` are a stack, and an unread page is taken to belong to the same client as its neighbors. While a preparer is waiting, the worker reads pages beside that client's first, starting with the file that lacks the fewest. Next it tries the top of each unknown stack. Otherwise the oldest page goes first.

## Putting a reading right

    refile OFFICE PAGE [--client NAME] [--issuer NAME] [--form TYPE] [--page N]
    refile OFFICE PAGE --tray
    alias OFFICE client|issuer OTHER NAME

**`refile`** moves one page, named as `pages` shows it. Fields that aren't given stay as they are, so a tray page that has none needs all four. `--tray` drops them all. The page becomes a duplicate if its new slot is taken, and its old slot goes to the earliest-scanned duplicate. It's refused if the page is unknown or unread, its file is gone, a field is lacking, a given client isn't in last-year.csv, or forms.csv has no such page.

**`alias`** says that the reader's OTHER means NAME, all season. It moves the pages that were read as OTHER, unless `refile` has set or dropped that field, and a tray page stays in the tray. Later pages get NAME too, except while OTHER is in that column of last-year.csv. NAME has to be in that column and OTHER mustn't be, unless they're the same, which undoes the alias.

Both list the pages whose place or fields changed, and the worker then sends whatever follows. A page that leaves the slot that it was handed over in is **withdrawn**. The preparer is told what it was and where it's kept now, and gets the file again once that's complete.

## What's proved

The proofs are about **the books**: the worker's record of each page, waiver and delivery, as it last read them from the journal. They stop at the decision, so what's written to disk, and when, is only tested. They take the readers' answers, the parsed lists and the matching of names as given.

A page that's unread or in the tray is in no form. So the proofs don't stop a letter from asking for it, or a file from going out without it, even if it's a correction.

**Pages**
- Each scanned page is in exactly one place: unread, one slot of one form, the duplicate list or the tray. No slot that has a duplicate is empty.
- A page is first filed under the client, issuer, type and number that its reader gave. It's a duplicate exactly when that slot was taken.
- Once a page is read, only `refile`, `alias` or `retry` moves it. When a page leaves a slot, the only other page that moves is that slot's earliest-scanned duplicate, which takes it.
- A page that's refiled, or gets an alias outside the tray, goes to its new slot. It's a duplicate exactly when another page had that. An alias takes no page into or out of the tray.
- `alias` moves exactly the pages that the reader gave that name, and whose field no refile has set or dropped. It's refused exactly as described above. `refile` is refused if a field is lacking, a given client isn't listed or forms.csv has no such page.
- `retry` sends back no page that has fields or was put in the tray by hand. A page that it sends back is unread, and no other page moves.
- A form has only pages that the reader, a refile or an alias filed as that edition, each in its own slot. An edition is left out exactly when a later one has been begun. An edition is a row of forms.csv, so the pages of two different W-2c's from one issuer can still be mixed.

**Files**
- A file is complete exactly when each form that's on the client's list, begun or implied is whole or waived. It then has the pages of the client's whole, uncorrected forms, and no others.
- A waiver reaches only the client and the type of form that were named, and no other issuer's form. If it names an issuer, it covers a form from anyone only if the client has begun that issuer's.
- A waiver ends when an edition of its form becomes whole, and holds again if a move undoes that. While it has ended, no file goes out without that form or a correction of it, unless it's waived again.
- The worker hands over only a file that's **due**. A complete file is due exactly when one of these holds:
  - It has never been handed over, or its pages or its preparer have changed since.
  - A page of the last handover is withdrawn, or a notice has said that one was.
  - A notice has said that the file goes to another preparer.
  - The preparer last heard that a form is missing, and there's no new waiver of it to tell them of.

**Covers and notices**

Here, what a preparer has heard means what the books have of the last cover and the notices since.

- Besides the forms, a cover has a line for exactly these: the withdrawn pages, the forms that are waived and absent, the client's pages in any edition of those, their duplicates, and the tray pages that name them and that no page in a form has made up for.
- When a file is handed over, each page in the client's forms is in it, or a correction of its form is, or the cover lists it as held. A held page isn't handed over.
- A notice is for the preparer of the last handover, and is never empty.
- If the file isn't due, a notice has the missing forms that are news, and exactly the cover's lines that the preparer hasn't heard. It calls no form missing that isn't. Each missing form calls for a notice, unless they've heard that it's missing. For that, a form from anyone and the same type from a named issuer count as one.
- If the file is due to another preparer, or its client has left last-year.csv, a notice has the withdrawn pages that are news. In the first case it also says who gets the file: as complete again if the preparer last heard that a form is missing, and otherwise as reassigned, unless they've heard that already. It has nothing else.
- No file is handed to another preparer until the one who has it has had a notice that names them.
- If the file is due to the same preparer, there's no notice.
- A file with a withdrawn page never counts as handed over, and its notice has that page unless the preparer has heard of it.
- If a preparer last heard that a form is missing and the file is complete, then the file is due, or calls for a notice of that form's waiver.

**Letters**
- A letter asks for no page that's in a form, and no page of an edition that's known to be corrected.
- It asks for nothing that's waived, with one exception. If a form from anyone is missing, it may ask for the rest of one issuer's, even though that issuer's was waived.
- The worker writes only to a client whose file is incomplete, and only if the letter has a page that no earlier one asked for, by its number or as part of a whole form. The exception above counts as a new request, so it can bring the same letter twice. So can a letter whose pages an older journal doesn't have.
- If a form is missing from a named issuer, each page that it lacks calls for a letter, unless the books have one that named that page, or asked for the whole form from that issuer or from anyone. For a form from anyone, the same goes for the pages that the letter would list.
- A client who sends all that a letter asks for has supplied every form that was missing, unless another correction has come meanwhile. What they send may imply a new form.

## What's only tested

- Parsing the lists and following edits to them, matching names, the wording of letters, notices and cover sheets, and copying the right pages into a handed-over folder.
- That a due file or letter does go out, how long it's held first, and that no letter goes out while a page is unread. Also that the books record just what each letter said, and that sending part of what was asked for brings no other, unless it implies another form.
- That an edit or a scan counts within a second in the middle of a batch, and that the batch is then finished. slow/batches.sh tries that with 5,000 clients.
- That a reader's answer counts whatever it leaves running, and that a timeout stops all of that.
- That a notice does go out, how long it's held, and that the books record just what each cover and notice said. Also that a form that lacks fewer pages isn't news, that half of a later edition is, and that the reader's answer is kept with a page in the tray.
- That `waive` accepts a form that's missing.
- That `refile` keeps the fields that aren't given, refuses an unknown or unread page or one whose file is gone, and has the file follow. That `alias` looks in the right column of last-year.csv, changes the right name, moves pages earliest first and reaches those that are read later. What both print.
- That `retry` sends back every failed page that still has its file, has the files follow, and lists those pages. That the worker reads each once more with all its tries, whether it's running, starting or started later.
- That a refile, an alias or a retry happens wholly or not at all, through kills, power cuts and a failing disk, and beside a running worker or another command. A delivery that one overtakes is dropped and made afresh. If a refile out of the tray is killed, and the page's file is taken from the tray before any command has finished the move, the worker stops at that page's handover until the file is put in pages/.
- That no page's file is lost, and each file, notice and letter goes out once, through kills, power cuts and a failing disk. That includes a second handover and a second letter. There's one exception: on a disk where a power cut can leave a moved file under both names, a delivery that's taken away before the next run goes out again.
- That a damaged, converted or edited journal is refused and left alone, that a torn one is mended, even in its first line, and that restoring a backup of it destroys no scan.
- That the worker stops at the tenth page of a reader outage, and not for bad pages among good ones.
- The order of reading, on drawn stacks, against a plain ranking of every page, with several readers, retries and restarts.
- Drawn seasons against a plain model, with two clients, corrections, waivers, waits, covers, notices and kills over twelve days, and several commands at once. Other drawn seasons have refiles, aliases and withdrawals.

## What's checked at run time

The journal's checksums, and that forms.csv still has a slot for every filed page. The proof that a file leaves out no page of its forms relies on the second.
