// What linear probing keeps true of a hash table's slots.
part of hashed

// Where the search for a column begins.
spec fn home(column: Int, slot_count: Int) -> Int { hash(column) & (slot_count - 1) }

// Whether a search from `start` passes a slot before it gets to `end`.
spec fn is_passed(start: Int, slot: Int, end: Int) -> Bool {
  if start <= end { start <= slot < end } else { slot >= start or slot < end }
}

// Whether a search finds each column, because it's there once and has no gap before it.
spec fn is_searchable(slots: [Entry]) -> Bool {
  1 <= slots.size <= 1 << 56 and slots.size.is_power_of_two() and every slot, held in slots {
    every other, passed in slots {
      if held.column != no_column and other != slot {
        passed.column != held.column
          and (passed.column != no_column
            or not is_passed(home(held.column, slots.size), other, slot))
      }
    }
  }
}

// Whether `used` lists each slot that holds a column, once.
spec fn lists_used(used: [Size], slots: [Entry]) -> Bool {
  (every slot in used { slot < slots.size and slots[slot].column != no_column })
    and (every j in 0..used.size {
      every i in 0..j { used[i] != used[j] }
    })
    and every slot, held in slots {
      held.column == no_column or any each in used { each == slot }
    }
}

spec fn has_no_stray_sum(slots: [Entry], carries: Carries) -> Bool {
  carries.is_valid()
    and (every held in slots { held.column >= 0 or held == vacant })
    and every slot: Int {
      carries.count(slot) == 0 or (0 <= slot < slots.size and slots[slot].column != no_column)
    }
}

// The slot that holds a column, or else -1.
spec fn slot_of(slots: [Entry], column: Int) -> Int {
  opaque

  claim -1 <= result < slots.size
  claim if result >= 0 {
    slots[result].column == column
  } else {
    every held in slots { held.column != column }
  }

  slots.find_where(held => held.column == column) else -1
}

spec fn sum_in(slots: [Entry], carries: Carries, column: Int) -> Int {
  slot = slot_of(slots, column)
  if column < 0 or slot < 0 { 0 } else { carries.whole_sum(slot, slots[slot].value) }
}

spec fn low_in(slots: [Entry], column: Int) -> Int {
  slot = slot_of(slots, column)
  if column < 0 or slot < 0 { 0 } else { slots[slot].value }
}

// Whether a column had a slot, which has since been emptied.
spec fn is_taken(column: Int, slots: [Entry], was: [Entry]) -> Bool {
  column >= 0 and 0 <= slot_of(was, column) < slots.size and slots[slot_of(was, column)] == vacant
}
