test "an old id doesn't find the record that took its slot" {
  var pool = Pool<Text>.new()
  first = pool.add("psalter")
  expect pool.remove(first.slot) == "psalter"
  second = pool.add("herbal")
  expect second.slot == first.slot
  expect not pool.has(first) and pool.has(second)
  expect pool.at(second.slot) == "herbal" and pool.id_at(second.slot) == second
}

test "a record that's renewed keeps its slot, and is only found by its new id" {
  var pool = Pool<Text>.new()
  first = pool.add("psalter")
  pool.renew(first.slot)
  renewed = pool.id_at(first.slot)
  expect not pool.has(first) and pool.has(renewed)
  expect pool.at(first.slot) == "psalter" and pool.size() == 1

  _ = pool.remove(first.slot)
  _ = pool.add("herbal")
  expect not pool.has(first) and not pool.has(renewed)
}

test "an old id finds nothing after the pool's slots are freed and made again" {
  var pool = Pool<Text>.new()
  first = pool.add("psalter")
  _ = pool.remove(first.slot)
  pool.free_slots()
  expect pool.slot_count() == 0 and not pool.has(first)

  second = pool.add("herbal")
  expect second.slot == first.slot
  expect not pool.has(first) and pool.has(second)
}

type Step = add(u8) | remove(u8)

test "a pool agrees with a list that only grows" (steps: List<Step>) {
  var pool = Pool<u8>.new(), ids = List<Id<u8>>(), records = List<u8?>(), most_held = 0
  for step in steps {
    match step {
      :add(record) => {
        ids.push(pool.add(record))
        records.push(record)
      }
      :remove(pick) => if records.get(pick % 8) is some(some(record)) {
        expect pool.remove(ids[pick % 8].slot) == record
        records[pick % 8] = none
      }
    }

    for i, id in ids {
      expect records[i] == if pool.has(id) { pool.at(id.slot) } else { none }
    }

    expect pool.size() == records.count(record => record is not none)
    most_held = max(most_held, pool.size())
    expect pool.cells.size == most_held
  }
}
