// A hash table keyed by page, whose memory follows the entries that it has now.

import ./layout { Page }

pub type PageTable<Entry: Equal + Copy + Owned> {
  pub readonly entries: Map<Page, Entry>,
  peak_size: Size,  // The most entries that it has had since it last shrank.
}

pub fn PageTable.new() -> PageTable<Entry> {
  claim every page: Page { result.get(page) is none }

  PageTable { entries: Map(), peak_size: 0 }
}

pub fn PageTable.get(self, page: Page) -> Entry? { @entries.get(page) }

// The pages that have an entry, lowest first.
pub fn PageTable.pages(self) -> List<Page> {
  claim never panics
  claim terminates
  claim every page: Page { result.has(page) == (@get(page) is not none) }
  claim every j in 0..result.size {
    every i in 0..j { result[i] < result[j] }
  }

  var pages = @entries.keys()
  pages.sort_by_int(page => page)
  pages
}

// Whether every page from `start` up to `end` has an entry.
pub fn PageTable.has_all(self, start: Page, end: Page) -> Bool {
  claim never panics
  claim terminates
  claim result != @has_gap(start, end)

  for page in start..end {
    if @get(page) is none { return false }
  }

  true
}

// Gives a page an entry. If it already has one, it keeps that, and this returns false.
pub fn PageTable.add(edit self, page: Page, take entry: Entry) -> Bool {
  claim never panics
  claim result == ((old self).get(page) is none)
  claim @get(page) == ((old self).get(page) else entry) and @changed_only(old self, page)

  size = @entries.size
  _ = @entries.position_or_insert(page, entry)
  @peak_size = max(@peak_size, @entries.size)
  @entries.size > size
}

// Offers an entry to each page from `first` on, and returns those whose pages already had one.
pub fn PageTable.fill(edit self, first: Page, offered: [Entry]) -> List<Entry> {
  proved require first + offered.size <= 1 << 56
  claim never panics
  claim terminates
  claim every page: Page {
    @get(page) == ((old self).get(page) else offered.get(page - first))
  }

  claim result == (old self).surplus(first, offered)

  var left_over = List<Entry>()
  for i, entry in offered {
    // Each page is offered one entry, so only one that it had before the call can be in the way.
    invariant every page: Page {
      @get(page) == ((old self).get(page) else offered[..i].get(page - first))
    }

    // What's left over so far was offered to just those pages.
    invariant left_over == (old self).surplus(first, offered[..i])

    if not @add(first + i, entry) { left_over.push(entry) }
  }

  left_over
}

pub inline fn PageTable.remove(edit self, page: Page) -> Entry? {
  claim never panics
  claim result == (old self).get(page) and @get(page) is none and @changed_only(old self, page)
  claim @entries.size == (old @entries).size - if result is none { 0 } else { 1 }

  removed = @entries.swap_remove(page)

  // A Map keeps its room. This gives it back once three quarters of the entries have gone, so their
  // removals pay for the work.
  if @entries.size < @peak_size / 4 {
    @entries.shrink_to_fit()
    @peak_size = @entries.size
  }

  removed
}

// An empty table may still have room for a few entries. This collects that room, for other tables
// to use.
pub type SpareRoom<Entry: Equal + Copy + Owned> { spares: List<PageTable<Entry>> }
  claim every spare in @spares { spare.entries.is_empty() }

pub fn SpareRoom.new() -> SpareRoom<Entry> { SpareRoom { spares: [] } }

// Takes a table's room, if it's empty. Once this has `max_spares` to spare, it frees any more.
pub fn SpareRoom.take_from(edit self, edit owner: PageTable<Entry>, max_spares: Size) {
  claim never panics
  claim owner.has_same_entries(old owner)

  if not owner.entries.is_empty() { return }
  spare = replace(edit owner, PageTable.new())
  if @spares.size < max_spares { @spares.push(spare) }
}

// Gives a table some room, if it's empty and there's any to spare.
pub fn SpareRoom.give_to(edit self, edit owner: PageTable<Entry>) {
  claim never panics
  claim owner.has_same_entries(old owner)

  if owner.entries.is_empty() and @spares.pop() is some(spare) { owner = spare }
}

pub spec fn PageTable.has_same_entries(self, before: PageTable<Entry>) -> Bool {
  @entries.size == before.entries.size and every page: Page { @get(page) == before.get(page) }
}

pub spec fn PageTable.has_gap(self, start: Page, end: Page) -> Bool {
  any page: Page { start <= page < end and @get(page) is none }
}

pub spec fn PageTable.changed_only(self, before: PageTable<Entry>, page: Page) -> Bool {
  every other: Page { other == page or @get(other) == before.get(other) }
}

// Of the entries for the pages from `first` on, those whose pages already have one, in order.
pub spec fn PageTable.surplus(self, first: Page, offered: [Entry]) -> [Entry] {
  last = offered.last() else return []
  earlier = @surplus(first, offered[..offered.size - 1])
  is_taken = Page.of(first + offered.size - 1) is some(page) and @get(page) is not none
  if is_taken { earlier + [last] } else { earlier }
}

// The surplus only depends on a table's entries.
pub proof fn same_surplus<Entry: Equal + Copy + Owned>(
  a: PageTable<Entry>,
  b: PageTable<Entry>,
  first: Page,
  offered: [Entry],
) {
  require every page: Page { a.get(page) == b.get(page) }
  claim a.surplus(first, offered) == b.surplus(first, offered)

  if offered.size > 0 { same_surplus(a, b, first, offered[..offered.size - 1]) }
}
