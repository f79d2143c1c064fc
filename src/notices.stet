// Works out what has happened to a handed-over file that its preparer hasn't been told.
import ./books { Event }
import ./checklist { Checklist }
import ./letters { Item }
import ./names { Name }
import ./practice { Practice }
import ./remarks { Remark }

pub data Notice { client: Name, preparer: Name, missing: List<Item>, remarks: List<Remark> }

// Returns none if the file has never been handed over, or there's nothing new.
pub fn news(practice: Practice, checked: Checklist) -> Notice? {
  account = try practice.books.accounts.get(checked.client)
  handover = try account.last_handover
  notice = Notice {
    client: checked.client,
    preparer: handover.preparer,
    missing: letters.items(practice.lists.types, checked)
      .filter(item => item.is_new(account.told.gaps, checked.missing)),
    remarks: remarks.on_file(practice, checked)
      .filter(remark => not account.told.remarks.has(remark)),
  }

  if notice.missing.is_empty() and notice.remarks.is_empty() { none } else { notice }
}

// Returns what the books keep of it.
pub fn Notice.event(self) -> Event {
  :notified(@client, @missing.map(item => item.gap()), @remarks)
}
