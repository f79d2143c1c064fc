// Groups pages into the stacks that they were fed in. Nobody knows whose a page is until it's read,
// but people scan a client's paper together, so the pages beside it are the best clue.
import ./books { Scan }
import ./ledger { Ledger, PageId }
import ./names { Name }
import ./scanners { Sheet }

// A stack is known by its first page.
data Link { stack: PageId, before: PageId?, after: PageId? = none }

pub type Stacks {
  pause: Duration,  // A scanner that's idle for this long has finished its stack.
  links: List<Link> = [],
  // Each scanner's last page, and when it was scanned.
  latest: Map<Text, (PageId, Moment)> = Map(),
}

pub type Side = before | after

pub type Neighbor = client(Name) | unread(PageId) | edge(last: PageId)

pub fn Stacks.new(pause: Duration) -> Stacks { Stacks { pause } }

// Takes every page, in order.
pub fn Stacks.add(edit self, page: PageId, scan: Scan) {
  require page == @links.size

  if @page_before(scan.source, scan.scanned_at) is some(before) {
    @links[before].after = page
    @links.push(Link { stack: @links[before].stack, before })
  } else {
    @links.push(Link { stack: page, before: none })
  }

  @latest[scanner_of(scan.source)] = (page, scan.scanned_at)
}

// Returns whether one of these sheets, which haven't been taken in, would go on from this page.
pub fn Stacks.is_continued_by(self, page: PageId, sheets: [Sheet]) -> Bool {
  @latest.any((_, last) => last.0 == page)
    and sheets.any(sheet => @page_before(sheet.source, sheet.scanned_at) == page)
}

fn Stacks.page_before(self, source: Str, scanned_at: Moment) -> PageId? {
  (before, time) = try @latest.get(scanner_of(source))
  if time - @pause < scanned_at < time + @pause { before } else { none }
}

fn scanner_of(source: Str) -> Str {
  (folder, name) = source.cut_last('/')
  if name is none { "" } else { folder }
}

pub fn Stacks.stack_of(self, page: PageId) -> PageId { @links[page].stack }

// Returns what's beside a page. It looks past unreadable ones, such as the blank backs of forms.
pub fn Stacks.neighbor(self, pages: Ledger, page: PageId, side: Side) -> Neighbor {
  var at = page
  loop {
    next = if side is :before { @links[at].before } else { @links[at].after }
    at = next else return :edge(at)
    match pages.places[at] {
      :in_form(label) | :duplicate(label) => return :client(label.form.client)
      :unread => return :unread(at)
      :unreadable(_) => {}
    }
  }
}
