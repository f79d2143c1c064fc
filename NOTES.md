# Notes

## Rules that always hold
1. No page is lost or counted twice. Each ends up in exactly one form, the duplicate list or the unreadable tray, and no slot that has a duplicate is empty. That holds however pages are moved, and even if the worker is killed or the power fails.
2. A page that has been read moves only by `refile`, `alias` or `retry`, and each of those happens wholly or not at all, even if it's killed.
3. `retry` moves no page that has fields or was put in the tray by hand. A running worker reads the pages that it sends back, without a restart.
4. A form never mixes pages of its original and corrected editions, and a preparer is never handed an edition that's known to be corrected.
5. A file is released only when every expected form is present or waived.
6. Once letters are due, a listed client gets one letter, which asks for every page that's missing and for nothing that has been read or is waiting to be. Sending only part of what was asked for brings no reminder.
7. The preparer who has a file is told when it's reopened, when it's complete again after they heard that a form was missing, when a page is withdrawn from it, when its client's paper is set aside, and before it goes to another preparer. Each notice goes out exactly once, even if the worker is killed.
8. Nothing goes out by a list that was edited over a second before its delivery began.
9. A page that could complete a file that a preparer is waiting for is read before the others, as far as the pages beside it can tell.
10. No command destroys a journal that a crash couldn't have left.

## Other rules
README.md explains the words, and gives the main rules and the limits.

**Forms and lists**
- Names match whatever their case and spacing, and in no looser way.
- A form has at most 10,000 pages, and a statement whose length varies needs a type for each length.
- forms.csv can't drop a page that has been filed. It may leave out `corrects` or `implies`, but only if it has no column of another name.
- The first page of a correction replaces the edition before it, so the file waits for the rest. The replaced pages stay in their own form, which isn't handed over. An original that comes after its correction brings no notice, and only `pages` shows it.
- A form that isn't on the list is expected once any page of it is read. That's also when it implies others.
- Of two scans of a page, the one that's read second is the duplicate. So is a second form of one type from one issuer, unless the reader puts the account in the issuer's name.
- A page in the tray never holds a file. If the reader gave all four fields, the client's cover lists it and `status` counts it, until a page with the same four is in a form. That gives even a client who isn't in last-year.csv a row in `status`.
- A client who isn't in last-year.csv has their pages filed, but gets no handover or letter until they're added. A preparer who already has their file gets notices of just the withdrawn pages.
- The lists count once they've been unchanged for 2 s, even at the start. Until then, or while one has a mistake or can't be read, a running worker goes on reading, but sends nothing out. A page that forms.csv didn't have stays unread meanwhile, and so does one with a name that has an alias.

**Waivers**
- Only a missing form can be waived, and a waiver can't be undone. It keeps the names that it was given, whatever the aliases. The pages that are held for it, of any edition, aren't handed over.
- Waiving with `--issuer` reaches no other issuer's form. It leaves a form from anyone missing, unless that issuer's is the one that has been begun. Without `--issuer`, both are waived.
- A waiver ends when a scan or a move makes any edition of its form whole, and holds again if a move takes that away. While it has ended, half of a correction holds the file and is asked for, unless that's waived in its turn. So a waiver of half of a correction ends if the whole original is moved away and back.

**Handovers and notices**
- A complete file is held while a page beside one of its own is unread, even in a scanner's folder, or its scanner may still be feeding. An awaited file waits for no other stack, though one may have a correction. Any other file is also held until every page that was there when it became complete has been read, including the finished ones in the scanners' folders.
- A notice is held as an awaited file is. For a notice, a page in the tray that names the client counts as one of their own, so that one stack brings one notice.
- The preparer who last waited for a file keeps it for the season.
- A complete file is handed over again, in a new folder, if its pages or its preparer have changed, it has a withdrawn page, or its preparer was told of a withdrawal or a reassignment that has since been undone.
- It's also handed over again after a notice of `Now missing:`, even with the same pages, unless a notice of waivers answers every form that the preparer last heard was missing. A waiver is told only once for a handover, so one that's given a second time brings a new folder.
- A page of the last handover is withdrawn while it isn't in the slot that it had then, even if it's that slot's duplicate. The next cover lists it, whether or not a notice has. A move that's undone before the preparer is told brings nothing.
- If a handed-over file isn't due again, but lacks a form or its cover would have a new line under any heading but `Forms:`, the preparer of the last handover gets a notice of just what's new. Nothing is told twice for one handover, except that a form is missing again after a notice of its waiver. A page that a move has given other fields makes a new line, except under `Withdrawn:`. A form that lacks fewer pages than before isn't news, but half of a later edition is.
- Just before a file goes to another preparer, the one who has it gets a notice of who gets it, and of any withdrawn pages that are news. That's under `Reassigned:`, or `Complete again:` if they last heard that a form was missing. Until the file has gone they hear of it as usual, including if it goes to a third preparer. After that they hear no more, unless it comes back.
- In a batch of deliveries, a new scan is noticed within a second, as an edit is, and a delivery that's under way is finished. Pages are taken in and read meanwhile, and the batch then goes on from where it stopped. A delivery that a move overtakes is dropped and made afresh.

**Letters**
- Asking for a whole form asks for all its pages, however many there turn out to be, but not for a correction's. So a client gets another letter when a late form implies another or half of a correction comes, and when a page that wasn't asked for is refiled away or added to a form.
- If a form may come from anyone, a letter or a notice doesn't list it beside the same form from a named issuer. If somebody's has been begun, a letter asks for the rest of that one. It does so even if that issuer's was waived, which can bring the same letter twice.
- For a client with no pages, `--ask-after` counts from the worker's start or the last edit of a list. With `--once`, it counts from the later of the two lists' modification times, or from the run's start if that's in the future.
- A backlog that never clears, or a page that's never closed, holds every letter.

**Moves**
- A page that's moved becomes a duplicate if its new slot is taken, and its old slot goes to that slot's earliest-scanned duplicate. What its old reading caused is undone: a form that only it began or implied is no longer expected, and an edition that it replaced counts again.
- `refile` is refused if the page is unknown or unread, its file is gone, a field is lacking, a given client isn't in last-year.csv, or forms.csv has no such page.
- A page that's refiled as what it already is keeps its place, but the fields that were given count as set. With no option, `refile` files a tray page as it was read.
- An alias moves the pages that were read as OTHER, earliest first, unless `refile` has set or dropped that field. It never applies to a name that another alias gave, and a tray page stays in the tray. Later pages get NAME too, except while OTHER is in that column of last-year.csv. Those keep their name until an alias for OTHER is given again.
- A page that `retry` sends back is unread again under the same name, and its file leaves the tray. It has all its tries, holds letters and the files beside it, and can count toward an outage again.
- If a refile or a retry is killed before a page's file has moved, a running worker or the next command moves it.

**Scanners and readers**
- A scanner's file is taken once it has been unchanged for 2 s and, where the system can tell, is closed. Links, hidden files and names that end in ~, .tmp or .part are left alone.
- A reader's page is judged by what it printed and how it ended. What it left running is killed at once, so a log that such a process keeps may lack its last lines.
- A page rests for 20 s between tries, and its tries start over at a restart. A reader that can't be started stops the worker.
- A page that uses up its tries counts toward an outage if the reader has answered no page, usably or not, since that page's first try began. Any answer resets the count, and so does a restart. When the tenth is in the tray, the worker sends nothing more, and the other pages stay unread. Letters don't wait for the tray, so they may ask for the pages of a shorter outage.

**The journal and the office's files**
- The worker stops at a file that it can't read or move, other than a list, and names it. It never overwrites a page, even after the journal is restored from a backup.
- Restoring an older journal undoes later refiles and retries, and the worker's next start moves their files back.
- The journal's last line is taken for a crash, and dropped, only if it starts as that line should and is cut short or has holes in it. That goes for the very first line too. Any other damage stops every command. That includes old data that a power cut leaves at the start of the last line in place of zeros, and someone then has to cut the journal at the byte that the message names.
- Where an older journal has a handover but not its cover, the cover is taken to have listed just the waivers and duplicates of that moment. A page that such a journal put in the tray has no fields, so it names no client and `retry` sends it back. Where it doesn't have the pages that a letter asked for, the client is asked for the rest of that form once more.
