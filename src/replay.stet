// Brings the books up to date from a line of the journal, which an older program may have written.
import ./books { Books, Event }
import ./names { Name }
import ./remarks { Remark }

pub fn apply_line(edit records: Books, events: [Event]) {
  for at, event in events {
    records.apply(event)
    if event is :released(client, _) and events.get(at + 1) is not some(:covered(_, _)) {
      records.apply(:covered(client, unrecorded_cover(records, client)))
    }
  }
}

// Older journals have no `covered` after a handover. Their covers listed waivers and duplicates.
fn unrecorded_cover(records: Books, client: Name) -> List<Remark> {
  account = records.account(client)
  duplicates = account.pages.filter(page => records.ledger.places[page] is :duplicate(_))
  account.waivers.map(waiver => Remark.waived(waiver.need))
    + duplicates.map(page => Remark.duplicate(page))
}
