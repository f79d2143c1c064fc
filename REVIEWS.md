# Reviews

## 2027-01-08, at 622ad7b

One bug, and six gaps for the owner. All were seen in the built program. Below, each page holds its own answer, such as `{"client":"Ann","issuer":"Acme","form":"W-2","page":1}`, so `cat` is a working reader.

### Bug: a good answer is thrown away if a child of the reader outlives it

**Input.** forms.csv has `W-2,1,,`, last-year.csv has `Ann,Pat,Acme,W-2`, and Ann's W-2 is in o/scanners/a/. Run `run o --once --reader ./r`, where r is:

    #!/bin/sh
    sleep 1 >/dev/null 2>&1 &
    cat "$1"

**Right answer.** The page is filed, and Pat gets Ann's file. README.md says that the reader is "any program that takes a page's path, prints" the four fields "and exits with 0". This one does so at once, and neither README.md nor NOTES.md asks more of it.

**What it did.** All three tries fail with `the reader left a process running`. The page goes to the tray, Ann gets a letter that asks for the W-2, and the worker exits with 0. With 12 pages, it exits with 1 and says `the reader seems to be down: 10 pages have gone to the tray with no answer`, though the reader answered every time.

An ordinary wrapper that keeps a log meets this at random. With the reader below and the default options, 31 of 300 good pages went to the tray, and there were 204 other failed tries.

    #!/bin/bash
    exec 2> >(tee -a reader.log >&2)
    cat "$1"

So does a reader that has its own watchdog, or that starts a background server with `setsid`.

### Gaps for the owner to decide

README.md or NOTES.md allows each of these, but each could hurt. The worst is first.

1. **A replaced form is handed over with no warning, if its correction couldn't be read.** Ann's stack is a W-2 and then a W-2c, and the reader fails on the W-2c. Pat's cover lists just the W-2, and Ann's row in `status` is a plain `handed over`. Should a cover mention failed pages that were scanned beside the client's own?
2. **Two corrections of one type can be mixed in a form.** Page 1 of a corrected 1099-B comes, and later both pages of a second correction. Pat gets the first one's page 1 with the second one's page 2. The cover calls the newer page 1 a duplicate.
3. **A broken reader that exits with 0 is never taken for an outage.** With `--reader true --once`, all 20,000 pages went to the tray, all 1,000 clients got a letter that asked for them, and the worker exited with 0. `retry` recovers the pages, but not the letters. An outage of up to nine pages also brings such letters.
4. **Old bad pages can defeat the way to recover from an outage.** The tray had 16 sheets that time the reader out, gathered among good pages, and then 2 good pages from an outage. After `retry`, a worker with a mended reader tried the old sheets first, said that the reader was down and exited with 1, with the good pages still unread. A second `retry` and start, with `--tries 1`, did the same. The way out is to `refile --tray` each bad sheet, but README.md's steps for an outage don't say to do that first.
5. **A scanner's folder that's a link is ignored without a word.** With scanners/b linked to a folder that holds Ann's W-2, `status` shows 0 pages and Ann gets a letter that asks for it.
6. **A tray entry whose file was moved back to a scanner can never be cleared.** `retry` passes over it, and `refile --tray` refuses it. So the ticket's own office still shows 10 unreadable, with an empty tray. This is an open question in NOTES.md.

### What else was tried, with nothing found

- 300 drawn seasons of 22 runs each, with scans, failing readers, retries, refiles, waivers, waits and edits of last-year.csv. A separate script read the covers and notices as a preparer would. Nobody was left waiting for a complete file, or took a reopened one for complete. `retry` listed just the failed pages, and the folders and the tray had the right files.
- 3,600 pages fed to a running worker with a reader that spoiled 70% of its tries, beside three streams of `retry`, `wait` and `status`, with the worker and the commands killed at random. Pages were sent back 8,273 times. All ended in forms, and each of the 600 files went out once.
- A tray of 20,000 pages: `retry` took 8 s, and reading them again took 33 s.
- Answers that are Latin-1, binary or empty, or have a byte order mark, extra fields, invisible characters or huge page numbers. File names with newlines or bytes that aren't UTF-8, the latter also through a kill. Scans dated 1902 and 2400, very long names, and a list with a byte order mark and CRLF.

Power cuts, a failing disk and journals from older programs weren't tried.

## 2027-01-08, second review, at 8ef8977

Two bugs, and six more gaps for the owner. All were seen in the built program. The code is the same as in the review above, so its findings still stand. As there, each page holds its own answer, and the reader is `cat` unless another is given.

### Bug 1: a client who was asked for part of a form is never asked for another page that goes missing

**Input.** forms.csv has `1099-B,2,,`. last-year.csv has `Ann,Pat,Oak,1099-B` and `Bo,Sam,Oak,1099-B`. Below, a run is `run o --once --reader cat`.

1. Scan both pages of Bo's 1099-B, with page 1 misread as Ann's, and run. Ann's letter asks for just `page 2 of 1099-B from Oak`.
2. Give `refile o 000000.txt --client Bo`, and run.
3. Scan Ann's page 2, which is all that she was asked for, and run.

**Right answer.** Ann gets a second letter, which asks for page 1. NOTES.md gives a client a second letter when "something goes missing that they haven't been asked for", and by rule 4 a request lists all that's missing. She does get one if the refiled page was a one-page W-2.

**What it did.** No run writes to her again. `status` shows `missing page 1 of 1099-B from Oak`, and her only letter asks for page 2. She has sent all that was asked for, Pat has had no file and so gets no notice, and the return is stuck until someone reads `status`.

The same happens if step 2 is `refile --tray` or `refile --page 2`. It also happens with no refile, if forms.csv is corrected to `1099-B,3,,` after the letter: nobody asks for page 3. A preparer who was told that page 2 of a correction is missing doesn't hear of its page 3 either.

### Bug 2: during a batch of deliveries, files and letters go out by stale lists and scanners

**Input.** forms.csv has `K-1,8,,`, and last-year.csv has `C1,Pat,Oak,K-1` and so on to C300. All 2,400 pages, of 1 MB each, are in o/scanners/a/. Start `run o --reader cat`. As soon as o/ready/ appears, add `C290,Pat,Acme,W-2` to last-year.csv. `status` then shows C290 as `missing W-2 from Acme`, and only 2 files have gone out.

**Right answer.** C290's file is held. SPEC.md releases a file "only when every expected form is present or waived", README.md says that the lists may be edited at any time, and NOTES.md says that an edit counts after 2 s and that nothing goes out until then.

**What it did.** Pat got C290's file 11 s after the edit, with no W-2 and no word of one on its cover. A notice of the missing form followed, after the rest of the batch. With 2,000 clients and tiny pages, the file went out 13 s after the edit.

Letters do the same, against rule 4. With 5,000 clients who each owe a W-2 and `--ask-after 3s`, C5000's W-2 was put in a scanner's folder just after the first letter. Over 6 s later, with the page still lying there, C5000 got a letter that asked for it. With 1,000 clients it was under 1 s, so this part matters less.

### More gaps for the owner to decide

README.md or NOTES.md allows each of these, but each could hurt. The worst is first.

7. **One late answer can hide a whole outage.** There were 300 pages and the default options. The reader took 2 s a page, and then began to exit with 1 at once on every new page, while one slow page that it had already begun was answered 4 s later. Every other page had had its first try by then, so none counted. 292 pages went to the tray, 292 clients got letters for them, and the worker exited with 0. When the pages in progress failed too, it stopped as README.md says, with no letter.
8. **A preparer who loses a file to another is never told, and hears nothing more of it.** Pat has Ann's file. After `wait o Ann Kim`, Kim gets it too. Ann's W-2 is then refiled as Bo's. Only Kim gets the notice, and Pat still holds Bo's W-2 as Ann's complete file. Does rule 11 mean Pat too?
9. **Two rows for two forms are met by one.** Ann has the rows `Acme,W-2` twice and `,W-2` once, as for three jobs. One W-2 from Acme releases her file, and nothing says that the other rows were merged.
10. **An awaited file goes out while the next page of its stack is still open.** Ann's W-2c was written 1 s after her W-2, and the scanner kept it open for 22 s. Pat got the replaced W-2 with no warning, while the correction lay in the same scanner's folder.
11. **With `--once` and an `--ask-after` longer than a run, a client with no pages is never asked.** Each run starts the wait afresh. Four runs over about 15 s with `--ask-after 5s` sent no letter, so a scheduled `--once --ask-after 4h` would never write to the clients who have sent nothing.
12. **After the journal is restored, `status` can say `handed over` while the worker can't start.** If a folder that went out after the backup is still in ready/, the worker makes it again under the same number, and exits at every start with `the folder isn't empty`. It names the folder, but README.md doesn't say to take it away. A ready/ that links to another disk also stops every start with `handed over` in `status`, and its message says to edit package.stet.

### What else was tried, with nothing found

- Offices made by four older programs (e46576e, af552f9, 7b24ea7 and 1b67db0), with a waiver, a duplicate, tray pages and a reopened file, and then this program's `run`, `retry`, `alias` and `refile`.
- A journal that couldn't grow past six sizes in turn, by `ulimit -f`. The worker stopped each time, and in the end each of 40 files went out once.
- 400 pages renamed into a scanner's folder, while two threads made and removed files and folders there as fast as they could.
- A handed-over folder moved back into a scanner's folder.
- Lists that are empty, or have CR line ends, stray quotes, short or long rows, a repeated column or header, or blank rows. Each was read properly or refused, except that two ditto marks (`"`) in a column of notes hide the second one's row, as CSV has it.
- Centuries for `--pause`, `--timeout` and `--ask-after`, negative times, the largest `--tries`, and 1,000 readers.

Power cuts weren't tried, nor were scanners on another disk, since the program refuses a scanners/ that links to one.

## Since then

The three bugs above are fixed, and gaps 8 and 11 are closed. The owner has decided that the other gaps stay as built.
