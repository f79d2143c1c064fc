# Tax Paper Intake

This program sorts the paper that a small accounting practice scans in tax season. It has a helper program read each page, puts the pages together into forms, and checks each client's forms against last year's list. A complete file goes to its preparer with a cover sheet, and every other client gets one letter about what's missing.

## Words used here

- An **office** is the folder that holds one season's lists and paper, and the **worker** is the `run` command, which does the main job there.
- The **reader** is the helper that you supply. It gives four fields for each page: the client, the issuer, the type of form and the page number.
- An **edition** is one version of a form, such as a W-2 or its correction, the W-2c. A later edition replaces an earlier one.
- A **slot** is the place for one page of one edition, such as page 2 of Bo's 1099-B from Oak. A page whose slot is already taken is a **duplicate**.
- A **stack** is a run of pages that one scanner feeds without a pause. People usually scan a client's paper together, so a stack hints at whose an unread page is.
- The **tray** is where a page goes if it can't be read or filed, so that a person can look at it.

## Try it

Run `stet build`, which writes the program to tmp/main. Then, from the same folder, make an office with its two lists and four scans. Here each scan is a line of text, which demo/reader pretends to read.

```sh
mkdir -p tmp/office/scanners/front
cat > tmp/office/forms.csv << END
form,pages,corrects,implies
W-2,1,,
W-2c,1,W-2,
1099-B,2,,
END
cat > tmp/office/last-year.csv << END
client,preparer,issuer,form
Ann Lee,Pat,Acme,W-2
Bo Chan,Sam,Acme,W-2
Bo Chan,Sam,Oak,1099-B
END
echo 'Ann Lee/Acme/W-2/1' > tmp/office/scanners/front/1.txt
echo 'Ann Lee/Acme/W-2c/1' > tmp/office/scanners/front/2.txt
echo 'Ann Lee/Acme/W-2c/1' > tmp/office/scanners/front/3.txt
echo 'Bo Chan/Oak/1099-B/1' > tmp/office/scanners/front/4.txt
tmp/main run tmp/office --reader demo/reader --readers 1 --once
```
```text
delivered ready/pat/0001-ann-lee
delivered requests/0002-bo-chan.txt
```

Ann's file is complete, so Pat gets a folder with her corrected W-2 and this cover.

```sh
cat tmp/office/ready/pat/0001-ann-lee/cover.txt
```
```text
Tax file of Ann Lee, for Pat

Forms:
  - W-2c from Acme

Set aside as duplicates:
  - page 1 of W-2c from Acme (pages/000002.txt)
```

Bo's file isn't complete, so there's a letter for the practice to send him.

```sh
cat tmp/office/requests/0002-bo-chan.txt
```
```text
Dear Bo Chan,

To prepare your tax return, we still need:
  - W-2 from Acme
  - page 2 of 1099-B from Oak

Please send what you have, and tell us if anything here doesn't apply this year.

Sam
```

Bo brings both pages, but his W-2 has the name "B. Chan", which isn't on the list.

```sh
echo 'B. Chan/Acme/W-2/1' > tmp/office/scanners/front/5.txt
echo 'Bo Chan/Oak/1099-B/2' > tmp/office/scanners/front/6.txt
tmp/main run tmp/office --reader demo/reader --readers 1 --once
tmp/main status tmp/office
```
```text
CLIENT   PREPARER  FILE
Ann Lee  Pat       handed over
Bo Chan  Sam       missing W-2 from Acme
B. Chan  -         held: not in last-year.csv

6 pages: 5 in forms, 1 duplicate, 0 unreadable, 0 unread
```

An alias moves that page to Bo, and the next run hands his file to Sam.

```sh
tmp/main alias tmp/office client 'B. Chan' 'Bo Chan'
tmp/main run tmp/office --reader demo/reader --readers 1 --once
```
```text
PAGE        SCANNED AS   PLACE  WHAT
000004.txt  front/5.txt  form   Bo Chan: page 1 of W-2 from Acme
delivered ready/sam/0003-bo-chan
```

To start again, remove tmp/office.

## Running an office

Without `--once`, the worker runs until it's stopped, and the other commands work beside it. It's safe to kill, and `run --help` lists its options. A command exits with 1 if it fails, and with 2 for a wrong command line.

You write the two lists, and you may edit them at any time.

| Path | What it holds |
|-|-|
| forms.csv | It has a row for each edition, with its number of pages and the edition that it corrects. `implies` lists other forms that are then expected, as in `5498-SA; Property tax bill from anyone`. Without "from anyone", they come from the same issuer. |
| last-year.csv | It has a row for each form that's expected of a client. An empty issuer means anyone. |
| scanners/NAME/ | Each scanner puts its pages here, one to a file. |
| ready/PREPARER/ | Each complete file is a folder here, with its pages and its cover. Notices come here too. Take them away as you like. |
| requests/ | These are the letters to send. Take them away too. |
| unreadable/ | This is the tray. A file that you move from here to a scanner's folder counts as a new page, and its old entry stays. |
| pages/, staging/, journal, lock | These are the worker's own. The journal records all that has happened. |

**The reader** is any program that takes a page's path, prints `{"client":"Ann Lee","issuer":"Acme","form":"W-2","page":1}` and exits with 0. If it times out or fails, the page is tried again, up to `--tries` in all, and then goes to the tray. Any other answer, or a page that forms.csv doesn't have, goes straight to the tray. Whatever the reader has started is stopped when it exits or times out, so it has to wait for a process that carries its answer: `ocr | tee log` does, but `exec > >(tee log)` doesn't.

**The oldest page is read first,** unless a preparer is waiting for a file. The worker then reads the pages beside that client's in their stacks, starting with the file that lacks the fewest, and next it tries the top of each unknown stack. `--pause` says how long a gap ends a stack.

**A cover** lists the file's forms, and any pages that are withdrawn from the last handover. It also lists what the preparer doesn't get: waived forms, the pages that are held for them, duplicates, and the pages in the tray that name this client.

**A notice** tells the preparer who has a file of later news, such as a form that's now missing, or that the file is going to another preparer.

**A letter** lists all that a client's file lacks. It goes out when a page is missing that no letter has asked for, no page is unread, and `--ask-after` has passed since the client's last page.

NOTES.md has the finer rules.

## The other commands

| Command | What it does |
|-|-|
| `status OFFICE` | It shows how each client's file stands. |
| `pages OFFICE [--only PLACE]` | It shows where each page went. |
| `wait OFFICE CLIENT PREPARER` | It says that a preparer is waiting for a file. |
| `waive OFFICE CLIENT FORM [--issuer NAME]` | It lets a file go without a missing form. |
| `refile OFFICE PAGE [--client NAME] [--issuer NAME] [--form TYPE] [--page N]` | It puts right what a page was read as. Name the page as `pages` shows it. Fields that you don't give stay as they are, so a page that has none needs all four. |
| `refile OFFICE PAGE --tray` | It puts a page in the tray by hand, and drops its fields. |
| `alias OFFICE client\|issuer OTHER NAME` | It says that the reader's OTHER means NAME, all season. NAME has to be in that column of last-year.csv and OTHER mustn't be, unless they're the same, which undoes the alias. |
| `retry OFFICE` | It has the worker read the tray's failed pages again. It leaves a page that has fields, was put there by hand or has lost its file. |

`refile`, `alias` and `retry` list the pages that they moved, and the worker then sends whatever follows. A page that leaves the slot that it was handed over in is **withdrawn**. Its preparer is told what it was and where it's kept now, and gets the file again once that's complete.

**If the reader is down,** the worker stops with exit code 1 once ten pages have gone to the tray with no answer to any page in between. Ten bad pages in a row look the same. Mend the reader, run `retry`, and only then start the worker, or clients may be asked for pages that are in the tray.

## Limits

- A correction that can't be read isn't on the cover, so the form that it corrects goes out with no warning. The pages of two corrections of one type, such as two corrected 1099-Bs from one issuer, can be mixed in one form.
- One form meets every row of last-year.csv that it fits, even if the row is repeated.
- A file that a preparer is waiting for doesn't wait for a page that a scanner keeps open.
- An outage is missed if the broken reader exits with 0, or if one late answer comes. Clients may then be asked for pages that are in the tray. Old bad sheets can look like an outage after `retry`, so put them in the tray by hand first, with `refile --tray`.
- A scanner's folder that's a link is ignored, and a reader that's kept inside the office is refused.
- A handover stops the worker if one of its pages is missing from pages/. Put the page back under the name in the message, and start the worker again. If the page is lost, put an empty file there, give it to `refile --tray`, and scan the paper again.
- A handover also stops the worker if a restored journal numbers it like a folder that's still in ready/. Take away the folder that the message names, and start the worker again.
- A page that was asked for, came and went missing isn't asked for again. `status` still shows that it's missing.

## What's proved

The proofs are about what the program decides from its record of the season. They take the reader's answers, the parsed lists and the matching of names as given. A page that's unread or in the tray is in no form, so they don't stop a letter from asking for it, or a file from going out without it.

- Each scanned page is in exactly one place: unread, one slot of one form, the duplicate list or the tray. It's filed as the reader said, and after that it moves only as a result of `refile`, `alias` or `retry`.
- A form has only pages that were filed as that edition, and no edition is handed over once a page of a later one has been filed.
- A file is handed over only when each expected form is whole or waived. A waiver reaches only the client and the type of form that were named.
- Each page in a client's forms is handed over with their file, is replaced by a correction, or is listed as held for a waived form.
- A listed client's handed-over file that lacks a form or has a withdrawn page calls for a notice or a new cover, unless its preparer has heard of that. Here a form from anyone and the same type from a named issuer count as one.
- No file goes to another preparer until the one who has it has had a notice that names them.
- A letter asks for no page that's in a form. If a named issuer's form is missing, each page that it lacks calls for a letter, unless one has asked for that page or for the whole form.

Two things are checked as the program runs: the journal's checksums, and that forms.csv still has a slot for every filed page. The proof that no page is left out relies on the second, and on the parser's refusal of two corrections of one edition.

## What's only tested

- Parsing the lists, following edits to them, matching names, running the reader, the order of reading and noticing an outage are only tested.
- So is most of what `refile`, `alias`, `retry` and `waive` do between the command line and the record.
- Tests show that a file, a notice or a letter that's due does go out, how long it's held first, how it's worded, that a folder has the right pages, and that the record says just what went out.
- Simulations show that no page is lost and that each delivery goes out once, through kills, power cuts, a failing disk and several commands at once. There's one exception: if a power cut leaves a delivery both staged and in place, and it's taken away before the next run, it goes out again.
- Tests show that a damaged journal is refused and left alone, and that restoring an older one destroys no scan.

`stet prove` checks the proofs, and `stet test --scripts` runs the tests, including the example above. slow/batches.sh, which tries 5,000 clients, is run by hand.
