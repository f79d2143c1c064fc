# Notes

## Rules that always hold
1. No page is lost or counted twice. Each ends up in exactly one form, the duplicate list or the unreadable tray, and no slot that has a duplicate is empty. That holds however pages are moved, and even if the worker is killed or the power fails.
2. A page that has been read moves only by `refile`, `alias` or `retry`, and each of those happens wholly or not at all, even if it's killed.
3. `retry` moves no page that has fields or was put in the tray by hand. A running worker reads the pages that it sends back, without a restart.
4. A form never mixes pages of its original and corrected editions, and a preparer is never handed an edition that's known to be corrected.
5. A file is released only when every expected form is present or waived.
6. Once letters are due, a listed client gets one letter, which asks for every page that's missing and for nothing that has been read or is waiting to be. Sending only part of what was asked for brings no reminder.
7. The preparer who has a file is told when it's reopened, when it's complete again after they heard that a form was missing, when a page is withdrawn from it, when its client's paper is set aside, and before it goes to another preparer. Each notice goes out exactly once, even if the worker is killed.
8. Nothing goes out by a list that was edited over a second before its delivery began.
9. A page that could complete a file that a preparer is waiting for is read before the others, as far as the pages beside it can tell.
10. No command destroys a journal that a crash couldn't have left.

## Other rules
- Names match whatever their case and spacing, and in no looser way.
- A corrected edition is a form type of its own, such as W-2c, and a statement whose length varies needs a type for each length.
- The first page of a correction replaces the edition before it, so the file waits for the rest. The replaced pages stay in their own form, which isn't handed over. An original that comes after its correction brings no notice, and only `pages` shows it.
- A form that isn't on the list is expected once any page of it is read. That's also when it implies others.
- Of two scans of a page, the one that's read second is the duplicate. So is a second form of one type from one issuer, even a second W-2c, unless the reader puts the account in the issuer's name.
- One form meets every row of last-year.csv that it fits, whether the row is repeated or has no issuer.
- A page in the tray never holds a file. If the reader gave all four fields, the client's cover lists it and `status` counts it, until a page with the same four is in a form. That gives even a client who isn't in last-year.csv a row in `status`.
- A client who isn't in last-year.csv has their pages filed, but gets no handover or letter until they're added, and no notice except of withdrawn pages.
- A complete file is held while a page beside one of its own is unread, even in a scanner's folder, or its scanner may still be feeding. If nobody is waiting for it, it's also held until every page that was there when it became complete has been read. That includes those in the scanners' folders, unless they were still being written.
- An awaited file doesn't wait for other stacks, even though one of them may have a correction.
- A file whose pages or preparer change after a handover is handed over again, in a new folder. So is a complete file that has a withdrawn page, even with the same pages, or whose preparer was told of a withdrawal that has since been undone.
- A file that's complete again after a notice of `Now missing:` is handed over again, even with the same pages, unless a notice of waivers answers every form that the preparer last heard was missing. So if one of those was waived and another has just stopped being expected, the file goes out again, and its cover lists the waiver. A waiver is told only once for a handover, so one that's given a second time brings a new folder.
- Just before a file goes to another preparer, the one who has it gets a notice of who gets it, and of any withdrawn pages that are news. That's under `Reassigned:`, or `Complete again:` if they last heard that a form was missing. Once the file has gone they hear no more, unless it comes back. If something changes between that notice and the handover, they still have the file, so they hear of it as usual: they get the file again if it's theirs after all, and another notice if it goes to a third.
- If a client has left last-year.csv, the preparer who has their file gets a notice of just the withdrawn pages.
- A page of the last handover is withdrawn while it isn't in the slot that it had then, even if it's that slot's duplicate. The next cover lists it, whether or not a notice has. A move that's undone before the preparer is told brings nothing.
- If a handed-over file isn't due again, but lacks a form or its cover would have a new line under any heading but `Forms:`, the preparer of the last handover gets a notice of just what's new. Nothing is told twice for one handover, except that a form is missing again after a notice of its waiver, since the preparer last heard that it was waived. A page that a move has given other fields makes a new line, except under `Withdrawn:`. A form that lacks fewer pages than before isn't news, but half of a later edition is.
- A notice is held as an awaited file is. For a notice, a page in the tray that names the client counts as one of their own, so that one stack brings one notice.
- Where the journal has a handover but not its cover, as older ones do, the cover is taken to have listed just the waivers and duplicates of that moment. A page that such a journal put in the tray names no client.
- The preparer who last waited for a file keeps it for the season.
- Only a missing form can be waived, and a waiver can't be undone. It ends when any edition of the form comes whole after all, by a scan or a move, and holds again if a move takes that away. It keeps the names that it was given, whatever the aliases. The form is then treated like any other, so half of a correction holds the file and is asked for, unless that's waived in its turn.
- A waiver of half of a correction ends if the whole original is moved away and back, since a move has made the form whole. The rest of the correction is then missing until it's waived again.
- When a page leaves a slot, that slot's earliest-scanned duplicate takes it. What the page's old reading caused is undone: a form that only it began or implied is no longer expected, and an edition that it replaced counts again.
- A page that's refiled as what it already is keeps its place, but the fields that were given count as set, so no alias changes them. With no option, `refile` files a tray page as it was read.
- An alias applies to the name that the reader gave, and never to one that another alias or a `refile` gave. A page that was read while OTHER was in last-year.csv keeps that name, until an alias for OTHER is given again.
- `retry` sends back each tray page that has no fields, wasn't put there by hand and still has its file. That includes one that an older journal rejected without keeping its fields. It's then unread like any other page: it has all its tries, holds letters and the files beside it, and can count toward an outage again.
- `retry` neither clears nor lists a tray page whose file is gone, as when it was moved back to a scanner's folder. Such an entry still counts as unreadable.
- If a refile or a retry is killed before a page's file has moved, a running worker or the next command moves it. Restoring an older journal undoes later refiles and retries, and the worker's next start moves their files back.
- A cover lists each page that's held for a waived form, of any edition. Those pages aren't handed over.
- A client gets another letter, with all that's missing, only if a page is missing that no letter has asked for, as when a late form implies another, half of a correction comes, a page is refiled away or a form gets longer. Asking for a whole form asks for all its pages, however many, but not for a correction's. A page that was asked for, came and went missing isn't asked for again. Where an older journal doesn't have the pages that a letter asked for, the client is asked for the rest of that form once more.
- If a form may come from anyone, a letter doesn't list it beside the same form from a named issuer. If somebody's has been begun, it asks for the rest of that one, even if that issuer's was waived before.
- Waiving with `--issuer` leaves a form from anyone missing, unless that issuer's is the one that has been begun. Without `--issuer`, both are waived.
- A letter goes out only when no page is unread, and `--ask-after` has passed since the client's last page. For a client with no pages, that counts from the worker's start or the last edit of a list. With `--once`, it counts from the later of the two lists' modification times, or from the run's start if that's in the future. A backlog that never clears, or a page that's never closed, holds every letter.
- A scanner's file is taken once it has been unchanged for 2 s and, where the system can tell, is closed. Links, hidden files and names that end in ~, .tmp or .part are left alone.
- A reader's page is judged by what it printed and how it ended, whatever it left running. Those processes are killed at once, so a log that one of them keeps may lack its last lines.
- A page rests for 20 s between tries, and its tries start over at a restart. A helper that can't be started stops the worker.
- A page that uses up its tries counts toward a reader outage if the reader has answered no page, usably or not, since that page's first try began. Any answer resets the count, and so does a restart. When the tenth is in the tray, the worker sends nothing more and exits with 1, and the other pages stay unread. Letters don't wait for the pages that an outage has put in the tray, so they may ask for those of a shorter outage, or of one whose ten weren't sent back before the restart.
- The lists count once they've been unchanged for 2 s, even at the start. Until then, or while one has a mistake or can't be read, a running worker goes on reading, but sends nothing out. A page that forms.csv didn't have stays unread meanwhile, and so does one with a name that has an alias.
- In a batch of deliveries, an edit or a new scan is noticed within a second, and a delivery that's under way is finished. Pages are taken in and read meanwhile, and the batch then goes on from where it stopped.
- forms.csv may leave out `corrects` or `implies`, but only if it has no column of another name.
- The worker stops at any other file that it can't read or move, and names it. It never overwrites a page, even after the journal is restored from a backup.
- The journal's last line is taken for a crash, and dropped, only if it starts as that line should and is cut short or has holes in it. That goes for the very first line too. Any other damage stops every command, and the journal is left as it is. That includes old data that a power cut leaves at the start of the last line in place of zeros, and someone then has to cut the journal at the byte that the message names.
- A form has at most 10,000 pages, and forms.csv can't drop a page that has been filed.
