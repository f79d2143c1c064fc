// Groups pages into the stacks that they were fed in. Nobody knows whose a page is until it's read,
// but people scan a client's paper together, so the pages beside it are the best clue.
import ./books { Scan }
import ./ledger { Ledger, PageId }
import ./names { Name }

// A stack is known by its first page.
data Link { stack: PageId, before: PageId?, after: PageId? = none }

pub type Stacks {
  pause: Duration,  // A scanner that's idle for this long has finished its stack.
  links: List<Link> = [],
  // Each scanner's last page, and when it was scanned.
  latest: Map<Text, (PageId, Moment)> = Map(),
}

pub type Side = before | after

pub type Neighbor = client(Name) | unread(PageId) | edge(last: PageId)

pub fn Stacks.new(pause: Duration) -> Stacks { Stacks { pause } }

// Takes every page, in order.
pub fn Stacks.add(edit self, page: PageId, scan: Scan) {
  require page == @links.size

  (folder, name) = scan.source.cut_last('/')
  scanner = if name is none { "" } else { folder }
  if @latest.get(scanner) is some((before, time))
      and time - @pause < scan.scanned_at < time + @pause {
    @links[before].after = page
    @links.push(Link { stack: @links[before].stack, before })
  } else {
    @links.push(Link { stack: page, before: none })
  }

  @latest[scanner] = (page, scan.scanned_at)
}

pub fn Stacks.stack_of(self, page: PageId) -> PageId { @links[page].stack }

// Returns what's beside a page. It looks past unreadable ones, such as the blank backs of forms.
pub fn Stacks.neighbor(self, pages: Ledger, page: PageId, side: Side) -> Neighbor {
  var at = page
  loop {
    next = if side is :before { @links[at].before } else { @links[at].after }
    at = next else return :edge(at)
    match pages.places[at] {
      :in_form(label) | :duplicate(label) => return :client(label.form.client)
      :unread => return :unread(at)
      :unreadable(_) => {}
    }
  }
}
