# Notes

## Open questions
- **How are editions and lengths known?** A reader returns neither. So a corrected edition is a form type of its own, such as W-2c, and forms.csv says what it corrects and how many pages each type has. A statement whose length varies needs a type for each length. A second W-2c from the same issuer looks like a rescan, so it goes on the duplicate list and the preparer keeps the first. Telling them apart would take an edition or a date from the reader.
- **Should a page in the tray hold its client's file?** It doesn't, even if the reader named the client, as for page 3 of a two-page form or a correction that forms.csv lacks. The file goes out, and its cover doesn't mention the page. Holding it would need a command to dismiss such a page.
- **Can a client have two forms of one type from one issuer?** A reader's answer can't tell them apart, so the second goes on the duplicate list, unless the reader puts the account in the issuer's name. Likewise one form meets every row of last-year.csv that it fits, whether the row is repeated or has no issuer. Repeated rows could be refused instead.
- **Does "one combined request" mean one for the whole season?** A client gets a second only if something goes missing that they haven't been asked for, as when a late form implies another, or half of a correction comes. Otherwise that file would wait forever. A client who sends only some of the forms or pages that were asked for gets no reminder, and `status` shows what they still owe.
- **Should an awaited file wait for pages that might correct it?** Nobody knows whose a page is before it's read, and the spec puts a waiting preparer first. So it waits only for the pages beside its own. If a correction turns up in another stack, the file is handed over again.
- **Should a preparer be told when half of a correction reopens a file?** Only `status` shows it, and the old folder stays in ready/ until someone takes it. A notice could be put beside it.
- **Should letters wait for the scanners to be empty?** They do, so that nobody is asked for paper that's in the office. But a backlog that never clears, or a page that a scanner never closes, then holds every letter. They could wait only for the pages that were there when they came due.
- **Should the worker stop if every page fails?** It can't tell a broken reader from bad paper. So an outage sends the pages to the tray, and their clients may be asked for them. It could stop after a number of failures in a row.
- **How is a request sent?** The spec gives no addresses, so it's a letter in requests/, for the office to post or mail.

## Rules that always hold
1. No page is lost or counted twice. Each ends up in exactly one form, the duplicate list or the unreadable tray, even if the worker is killed or the power fails.
2. A form never mixes pages of its original and corrected editions, and a preparer is never handed an edition that's known to be corrected.
3. A file is released only when every expected form is present or waived.
4. A client gets one request, which lists all that's missing and nothing that has been read or is waiting to be.
5. A page that could complete a file that a preparer is waiting for is read before the others, as far as the pages beside it can tell.

## Other rules
- Names match whatever their case and spacing, and in no looser way.
- The first page of a correction replaces the edition before it, so the file waits for the rest. The replaced pages stay in their own form, which isn't handed over.
- A form that isn't on the list is expected once any page of it is read. That's also when it implies others.
- Of two scans of a page, the one that's read second is the duplicate.
- A client who isn't in last-year.csv has their pages filed, but gets no handover or letter until they're added.
- A complete file is held while a page beside one of its own is unread, even in a scanner's folder, or its scanner may still be feeding. If nobody is waiting for it, it's also held until every page that was there when it became complete has been read. That includes those in the scanners' folders, unless they were still being written.
- A file whose pages or preparer change after a handover is handed over again, in a new folder.
- The preparer who last waited for a file keeps it for the season.
- Only a missing form can be waived, and a waiver can't be undone. It ends when any edition of the form comes whole after all. The form is then treated like any other, so half of a correction holds the file and is asked for, unless that's waived in its turn.
- If a form may come from anyone, a letter doesn't list it beside the same form from a named issuer. If somebody's has been begun, it asks for the rest of that one, even if that issuer's was waived before.
- Waiving with `--issuer` leaves a form from anyone missing, unless that issuer's is the one that has been begun. Without `--issuer`, both are waived.
- A letter goes out only when no page is unread, and `--ask-after` has passed since the client's last page. For a client with no pages, that counts from the worker's start or the last edit of a list.
- A scanner's file is taken once it has been unchanged for 2 s and, where the system can tell, is closed. Links, hidden files and names that end in ~, .tmp or .part are left alone.
- A page rests for 20 s between tries, and its tries start over at a restart. A helper that can't be started stops the worker.
- The lists count once they've been unchanged for 2 s, even at the start. Until then, or while one has a mistake or can't be read, a running worker goes on reading, but sends nothing out. A page that forms.csv didn't have stays unread meanwhile.
- forms.csv may leave out `corrects` or `implies`, but only if it has no column of another name.
- The worker stops at any other file that it can't read or move, and names it. It never overwrites a page, even after the journal is restored from a backup.
- Damage to just the journal's last line looks like a crash, and that line is dropped. Damage before it stops every command, and the journal is left as it is.
- A form has at most 10,000 pages, and forms.csv can't drop a page that has been filed.
