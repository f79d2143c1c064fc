// Tells a reader that's down from bad paper. Both make pages fail, but only a reader that's down
// answers no other page meanwhile.
import ./ledger { PageId }

pub const limit = 10

pub type Watch {
  answers: Size = 0,
  // For each page that's being tried, how many answers had come when its first try began.
  answers_before: Map<PageId, Size> = Map(),
  lost_pages: Size = 0,
}

pub fn Watch.new() -> Watch { Watch {} }

pub fn Watch.note_try(edit self, page: PageId) { _ = @answers_before.get_or_insert(page, @answers) }

// Any answer will do, even one that's no use.
pub fn Watch.note_answer(edit self, page: PageId) {
  _ = @answers_before.swap_remove(page)
  @answers += 1
  @lost_pages = 0
}

pub fn Watch.note_last_failure(edit self, page: PageId) {
  if @answers_before.swap_remove(page) == @answers { @lost_pages += 1 }
}

pub fn Watch.is_down(self) -> Bool { @lost_pages >= limit }
