# Reviews

## 2027-01-08, at 622ad7b

One bug, and six gaps for the owner. All were seen in the built program. Below, each page holds its own answer, such as `{"client":"Ann","issuer":"Acme","form":"W-2","page":1}`, so `cat` is a working reader.

### Bug: a good answer is thrown away if a child of the reader outlives it

**Input.** forms.csv has `W-2,1,,`, last-year.csv has `Ann,Pat,Acme,W-2`, and Ann's W-2 is in o/scanners/a/. Run `run o --once --reader ./r`, where r is:

    #!/bin/sh
    sleep 1 >/dev/null 2>&1 &
    cat "$1"

**Right answer.** The page is filed, and Pat gets Ann's file. README.md says that the reader is "any program that takes a page's path, prints" the four fields "and exits with 0". This one does so at once, and neither README.md nor NOTES.md asks more of it.

**What it did.** All three tries fail with `the reader left a process running`. The page goes to the tray, Ann gets a letter that asks for the W-2, and the worker exits with 0. With 12 pages, it exits with 1 and says `the reader seems to be down: 10 pages have gone to the tray with no answer`, though the reader answered every time.

An ordinary wrapper that keeps a log meets this at random. With the reader below and the default options, 31 of 300 good pages went to the tray, and there were 204 other failed tries.

    #!/bin/bash
    exec 2> >(tee -a reader.log >&2)
    cat "$1"

So does a reader that has its own watchdog, or that starts a background server with `setsid`.

### Gaps for the owner to decide

README.md or NOTES.md allows each of these, but each could hurt. The worst is first.

1. **A replaced form is handed over with no warning, if its correction couldn't be read.** Ann's stack is a W-2 and then a W-2c, and the reader fails on the W-2c. Pat's cover lists just the W-2, and Ann's row in `status` is a plain `handed over`. Should a cover mention failed pages that were scanned beside the client's own?
2. **Two corrections of one type can be mixed in a form.** Page 1 of a corrected 1099-B comes, and later both pages of a second correction. Pat gets the first one's page 1 with the second one's page 2. The cover calls the newer page 1 a duplicate.
3. **A broken reader that exits with 0 is never taken for an outage.** With `--reader true --once`, all 20,000 pages went to the tray, all 1,000 clients got a letter that asked for them, and the worker exited with 0. `retry` recovers the pages, but not the letters. An outage of up to nine pages also brings such letters.
4. **Old bad pages can defeat the way to recover from an outage.** The tray had 16 sheets that time the reader out, gathered among good pages, and then 2 good pages from an outage. After `retry`, a worker with a mended reader tried the old sheets first, said that the reader was down and exited with 1, with the good pages still unread. A second `retry` and start, with `--tries 1`, did the same. The way out is to `refile --tray` each bad sheet, but README.md's steps for an outage don't say to do that first.
5. **A scanner's folder that's a link is ignored without a word.** With scanners/b linked to a folder that holds Ann's W-2, `status` shows 0 pages and Ann gets a letter that asks for it.
6. **A tray entry whose file was moved back to a scanner can never be cleared.** `retry` passes over it, and `refile --tray` refuses it. So the ticket's own office still shows 10 unreadable, with an empty tray. This is an open question in NOTES.md.

### What else was tried, with nothing found

- 300 drawn seasons of 22 runs each, with scans, failing readers, retries, refiles, waivers, waits and edits of last-year.csv. A separate script read the covers and notices as a preparer would. Nobody was left waiting for a complete file, or took a reopened one for complete. `retry` listed just the failed pages, and the folders and the tray had the right files.
- 3,600 pages fed to a running worker with a reader that spoiled 70% of its tries, beside three streams of `retry`, `wait` and `status`, with the worker and the commands killed at random. Pages were sent back 8,273 times. All ended in forms, and each of the 600 files went out once.
- A tray of 20,000 pages: `retry` took 8 s, and reading them again took 33 s.
- Answers that are Latin-1, binary or empty, or have a byte order mark, extra fields, invisible characters or huge page numbers. File names with newlines or bytes that aren't UTF-8, the latter also through a kill. Scans dated 1902 and 2400, very long names, and a list with a byte order mark and CRLF.

Power cuts, a failing disk and journals from older programs weren't tried.
