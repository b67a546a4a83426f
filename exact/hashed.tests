fn is_empty(table: HashTable) -> Bool {
  var no_carries = Carries()
  no_carries.grow_to(table.slots.size)
  table.used_count == 0
    and table.carries == no_carries
    and table.slots.all(slot => slot == vacant)
    and table.filter.all(word => word == 0)
}

test "terms in one column are summed, and sums that cancel are left out" {
  var table = HashTable()
  table.prepare(3)
  table.add(2, [Entry(5, 1), Entry(900, 3)])
  table.add(-3, [Entry(0, 1), Entry(5, 1), Entry(900, 2)])
  expect accumulator.drained(edit table) == [Entry(0, -3), Entry(5, -1)]
  expect is_empty(table)
}

test "columns that all hash to the last slot wrap around to the first" {
  var table = HashTable(), entries = List<Entry>()
  table.prepare(8)
  for column in 0..1000 {
    is_last = find_slot(table.slots, column) == table.slot_count - 1
    if is_last and entries.size < 8 { entries.push(Entry(column, 1)) }
  }

  expect entries.size == 8
  table.add(1, entries)
  table.add(4, entries)
  expect accumulator.drained(edit table) == entries.map(entry => Entry(entry.column, 5))
}

test "a short row after a long one touches only its own slots" {
  var table = HashTable()
  table.prepare(100)
  table.prepare(2)
  expect table.slot_count == 4

  // A mark in a slot would be lost if the row cleared more slots than it used.
  for edit slot in table.slots { slot.value = 99 }
  table.add(1, [Entry(7, 1)])
  _ = accumulator.drained(edit table)
  expect table.slots.count(slot => slot.value != 99) == 1
}

test "the first sum that's too large is reported, whichever overflowed first" {
  var table = HashTable()
  table.prepare(3)
  table.add(Int.max_value(), [Entry(9, 2)])
  table.add(Int.max_value(), [Entry(1, 1), Entry(4, 2)])
  expect accumulator.drained(edit table) fails SumTooLarge { column: 4 }
}

test "evenly spaced columns stay near their own slots" {
  stride = each(1, 1000, 1 << 10, 1 << 16, 1 << 32, 1 << 45, 832_040, 102_334_155)
  var table = HashTable()
  table.prepare(1024)
  table.add(1, List.filled_by(1024, i => Entry(i * stride, 1)))
  extra_probes = table.used[..table.used_count].sum(slot => {
    (slot - hash(table.slots[slot].column)).floor_mod(table.slot_count)
  })

  expect extra_probes < 1024  // Random columns would take about 512.
}

test "a column that shares an admitted one's bit in the filter is still skipped" {
  var table = HashTable()
  table.prepare(1)
  twin = 5 + 64 * table.slot_count
  table.admit([Entry(5, 1)])
  table.add_admitted(2, [Entry(4, 1), Entry(5, 3), Entry(twin, 7)])
  expect table.get(5) == 6 and table.get(twin) == 0 and table.size() == 1
  table.clear()
  expect is_empty(table)
}

test "a masked row clears only the slots and the words of the filter that it used" {
  var table = HashTable()
  table.prepare(100)
  for edit slot in table.slots { slot.value = 99 }
  table.filter.fill(1)
  table.admit([Entry(7, 1), Entry(150, 1)])
  table.clear()
  expect table.slots.count(slot => slot.value != 99) == 2
  expect table.filter.count(word => word != 1) == 2
}
