# Notes

## Open questions
- **How are editions and lengths known?** A reader returns neither. So a corrected edition is a form type of its own, such as W-2c, and forms.csv says what it corrects and how many pages each type has. A statement whose length varies needs a type for each length.
- **Can a client have two forms of one type from one issuer?** A reader's answer can't tell them apart, so the second goes on the duplicate list, unless the reader puts the account in the issuer's name.
- **Does "one combined request" mean one for the whole season?** A client gets a second only if something goes missing that they haven't been asked for, as when a late form implies another. Otherwise that file would wait forever.
- **How is a request sent?** The spec gives no addresses, so it's a letter in requests/, for the office to post or mail.

## Rules that always hold
1. No page is lost or counted twice. Each ends up in exactly one form, the duplicate list or the unreadable tray, even if the worker is killed or the power fails.
2. A form never mixes pages of its original and corrected editions, and a preparer is never handed an edition that's known to be corrected.
3. A file is released only when every expected form is present or waived.
4. A client gets one request, which lists all that's missing and nothing that they've handed in.
5. A page that could complete a file that a preparer is waiting for is read before the others.
