// Decides what room to keep for requests, and gives the rest back.
//
// Keeping some room saves ordinary paging from allocating. With no request outstanding, this is all
// that can stay, which is why it fits in the 5 MB that README.md promises:
//
//   Room for                                 Limited by              At most
//   the requests' records                    max_idle_slots           500 KB
//   their links in the helpers' queues       max_idle_links         3,200 KB
//   the first regions' own wait queues       regions_with_own_room    400 KB
//   wait queues that other regions borrow    max_spares               200 KB
//   all of these                                                    4,300 KB
//
// The sizes allow for a development build's larger records, and for lists that have room for twice
// their items, as they can in a copy that has grown. test/memory.stet measures the total.
//
// Nothing else grows with the requests. A wait queue shrinks by itself as it empties, and a
// thread's link as a waiter is made when the thread is added.

part of pagefault

const max_idle_slots = 4096

// Links are slower to make again than records, so enough for one call's reading ahead can stay.
const max_idle_links = max_tiles_ahead

// An empty wait queue has room for a few requests. The regions in this many slots keep theirs,
// which is quickest. Any others borrow it.
const regions_with_own_room = 4096

const max_spares = 1024

// Frees a burst's records and links, if its last request has just been removed.
inline fn free_idle_room(edit requests: Pool<Outstanding>, edit links: Links<Tray>) {
  if requests.slot_count() > max_idle_slots and requests.size() == 0 {
    if requests.slot_count() > max_idle_links { links = Links.new() }
    requests.free_slots()
  }
}

// The room that regions borrow for their wait queues, and the region that was last lent some.
type SharedRoom { spares: SpareRoom<Slot> = SpareRoom.new(), borrower: Slot = 0 }

// This has to come before each change to a region's wait queue, or that region would keep its room
// for good.
inline fn Books.borrow_room(edit self, region: Slot) {
  proved require @regions.get(region) is not none

  if region >= regions_with_own_room and region != @shared_room.borrower {
    @change_borrower(region)
  }
}

// The last borrower gives its room back if it has no requests, and otherwise it will be the
// borrower again when one of them ends.
fn Books.change_borrower(edit self, region: Slot) {
  proved require @regions.get(region) is not none
  claim never panics
  claim identical(self, Books { ..old self, regions: @regions, shared_room: @shared_room })
  claim @shared_room.borrower == region
  claim @keeps_region_settings(old self) and @keeps_frames_by_region(old self)
  claim every each: Slot {
    @request_count_in(each) == (old self).request_count_in(each) and every tile: Page {
      @request_for_tile(each, tile) == (old self).request_for_tile(each, tile)
    }
  }

  edit room = @shared_room
  if @regions.get(room.borrower) is not none {
    room.spares.take_from(edit @regions.at(room.borrower).requests, max_spares)
  }

  room.spares.give_to(edit @regions.at(region).requests)
  room.borrower = region
}
