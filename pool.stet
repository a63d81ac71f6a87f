// Holds records that come and go. The dispatcher links them by slot, and gives its callers ids,
// which find nothing once their record is gone.

// A record's place in a pool. It's used again after the record is removed.
pub type Slot = u32

// Names one record for good. The T keeps a thread's id from being passed for a region's.
pub type Id<T> { pub readonly slot: Slot, pub readonly serial: Int }

Id is Equal

Id<T> is Shown {
  fn text(self) -> Text { "#{@serial}" }
}

// A vacant cell has no record.
type Cell<T: Owned> { serial: Int, record: T? }

pub type Pool<T: Owned> { cells: List<Cell<T>>, vacant: List<Slot>, pub readonly next_serial: Int }
  claim every cell in @cells { cell.serial < @next_serial }
  claim @cells.size <= 1 << 32
  // The vacant list has each empty cell once, and no others.
  claim every slot in @vacant { slot < @cells.size and @cells[slot].record is none }
  claim every j in 0..@vacant.size {
    every i in 0..j { @vacant[i] != @vacant[j] }
  }
  claim @vacant.size == @cells.count(cell => cell.record is none)

pub fn Pool.new() -> Pool<T> { Pool { cells: [], vacant: [], next_serial: 0 } }

pub fn Pool.size(self) -> Int { @cells.size - @vacant.size }

// Counts its slots, whether they're in use or vacant.
pub fn Pool.slot_count(self) -> Size { @cells.size }

// Stores a record under an id that this pool has never given out.
pub fn Pool.add(edit self, take record: T) -> Id<T> {
  claim never panics except [is_full]
  claim (old self).get(result.slot) is none and identical(@get(result.slot), some(record))
  claim @has(result) and result.serial == old @next_serial and @next_serial == result.serial + 1
  claim @changed_only(old self, result.slot) and @size() == (old self).size() + 1

  serial = @next_serial
  @next_serial = serial.checked_add(1) else is_full()
  if @vacant.pop() is some(slot) {
    @cells[slot] = Cell { serial, record }
    return Id { slot, serial }
  }

  slot = Slot.of(@cells.size) else is_full()
  @cells.push(Cell { serial, record })
  Id { slot, serial }
}

// Gives a record a new id in the same slot, so that its old one finds nothing.
pub fn Pool.renew(edit self, slot: Slot) {
  proved require @get(slot) is not none
  claim never panics except [is_full]
  claim identical(@get(slot), (old self).get(slot)) and @id_at(slot).serial == old @next_serial
  claim @changed_only(old self, slot)
    and @size() == (old self).size()
    and @next_serial == old @next_serial + 1

  serial = @next_serial
  @next_serial = serial.checked_add(1) else is_full()
  @cells[slot].serial = serial
}

pub fn is_full() -> never {
  panic("a pool holds at most 2^32 records, and gives out 2^63 ids")
}

pub fn Pool.has(self, id: Id<T>) -> Bool {
  @cells.get(id.slot) is some(cell) and cell.serial == id.serial and cell.record is not none
}

// Whether an id is from the past and finds nothing. It can't come to find anything later.
pub spec fn Pool.has_retired(self, id: Id<T>) -> Bool { id.serial < @next_serial and not @has(id) }

pub fn Pool.get(self, slot: Slot) -> read T? { try (try @cells.get(slot)).record }

pub fn Pool.at(self, slot: Slot) -> edit T {
  @cells[slot].record else panic("a linked slot is in use")
}

pub fn Pool.id_at(self, slot: Slot) -> Id<T> { Id { slot, serial: @cells[slot].serial } }

pub fn Pool.remove(edit self, slot: Slot) -> T {
  claim identical((old self).get(slot), some(result)) and @get(slot) is none
  claim @changed_only(old self, slot)
    and @size() == (old self).size() - 1
    and @next_serial == old @next_serial

  record = @cells[slot].record.take() else panic("a slot is only vacated once")
  @vacant.push(slot)
  record
}

// Frees all of an empty pool's slots. The ids that it has given out go on finding nothing.
pub fn Pool.free_slots(edit self) {
  proved require @size() == 0
  claim never panics
  claim @slot_count() == 0 and @size() == 0 and @next_serial == old @next_serial
  claim every slot: Slot { @get(slot) is none and (old self).get(slot) is none }

  self = Pool { cells: [], vacant: [], next_serial: @next_serial }
}

pub spec fn Pool.record_count(self) -> Int { @cells.count(cell => cell.record is not none) }

// The id of the record that's in a slot.
pub spec fn Pool.id_of(self, slot: Slot) -> Id<T>? {
  if @get(slot) is none { none } else { @id_at(slot) }
}

// Whether every other slot has the same record, under the same id.
pub spec fn Pool.changed_only(self, before: Pool<T>, slot: Slot) -> Bool {
  every other: Slot {
    if other != slot {
      identical(@get(other), before.get(other)) and @id_of(other) == before.id_of(other)
    }
  }
}
