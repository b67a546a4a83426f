// Sums a row in a hash table, with open addressing and linear probing.
part proofs/hashed

import ../basics/bitmap
import ../basics/ordering
import ../matrix { Entry }
import ../specs/sparse { fits_int, value_at }
import ./accumulator { Accumulator, SumTooLarge }
import ./sums { Carries, Sum }

const no_column = -1
const vacant = Entry { column: no_column, value: 0 }

// The odd number that's nearest to 2^64 divided by the golden ratio.
const golden: u64 = 0x9e37_79b9_7f4a_7c15

pub type HashTable {
  // This only grows. A row uses just the first slot_count, so a short row stays in the cache.
  slots: List<Entry> = [],
  slot_count: Size = 0,
  carries: Carries = Carries(),

  // The first used_count of these are the slots that hold a column, and only those are cleared.
  used: List<Size> = [],
  used_count: Size = 0,

  // Under a mask, most terms aren't wanted, and it's slow to search for what isn't there. So each
  // admitted column sets one of these bits, and a term whose bit is clear is skipped at once.
  filter: List<u64> = [],

  // Scratch space for sorting a row.
  unsorted: List<Entry> = [],
  bucket_counts: List<Int> = [],
}

pub fn HashTable.new() -> HashTable { HashTable {} }

// Returns the smallest power of two that leaves a table at least half empty. So a search always
// ends, and is usually short.
fn slot_count_for(bound: Size) -> Size {
  require bound >= 1
  claim result.is_power_of_two() and 2 * bound <= result < 4 * bound

  1 << (2 * bound - 1).bit_width()
}

// Makes room for a row of at most `bound` columns. Nothing else allocates, except `list`.
pub fn HashTable.prepare(edit self, bound: Size) {
  require bound >= 1
  proved require @is_clear()
  claim @is_valid() and every column: Int { @sum(column) == 0 }

  @slot_count = slot_count_for(bound)
  if @slots.size < @slot_count {
    @slots.grow_to(@slot_count, vacant)
    @carries.grow_to(@slot_count)
    @used.grow_to(@slot_count, 0)
    @filter.grow_to(@slot_count, 0)
    @unsorted.grow_to(@slot_count / 2, vacant)
    @bucket_counts.grow_to(@slot_count, 0)
  }
}

// Returns the slot that holds a column, or else the vacant one where it belongs.
inline fn find_slot(slots: [Entry], column: Int) -> Size {
  proved require is_searchable(slots) and column >= 0
  claim result < slots.size
  claim slots[result].column == column
    or (slots[result].column == no_column and every held in slots { held.column != column })
  claim every other, held in slots {
    if is_passed(home(column, slots.size), other, result) { held.column != no_column }
  }

  last = slots.size - 1
  var slot = hash(column) & last
  spec start = slot
  while slots[slot].column != column and slots[slot].column != no_column {
    invariant every other, held in slots {
      if is_passed(start, other, slot) { held.column != no_column and held.column != column }
    }

    slot = (slot + 1) & last
  }

  slot
}

// One multiplication isn't enough, as it crowds columns of some spacings into a few slots.
inline fn hash(column: Int) -> Int {
  mixed = u64.wrap(column) *% golden
  Int((mixed ^ (mixed >> 32)).mul_high(golden) >> 1)
}

inline fn filter_word(filter: [u64], column: Int) -> Int { (column >> 6) & (filter.size - 1) }

inline fn filter_bit(column: Int) -> u64 { u64(1) << (column & 63) }

// Adds a term to a column's sum, and returns the new number of used slots.
inline fn add_term(
  edit slots: [Entry],
  edit carries: Carries,
  edit used: [Size],
  used_count: Size,
  scale: Int,
  entry: Entry,
) -> Size {
  proved require is_searchable(slots) and has_no_stray_sum(slots, carries) and entry.column >= 0
  proved require used_count <= used.size and lists_used(used[..used_count], slots)
  claim is_searchable(slots) and has_no_stray_sum(slots, carries)
  claim result <= used.size and lists_used(used[..result], slots)
  claim every column: Int {
    sum_in(slots, carries, column)
      == sum_in(old slots, old carries, column)
        + (if column == entry.column { scale * entry.value } else { 0 })
  }

  claim every column: Int {
    if column == entry.column or (column >= 0 and slot_of(old slots, column) >= 0) {
      slot_of(slots, column) >= 0
    }
  }

  slot = find_slot(slots, entry.column)

  // This keeps the slot's number only if the slot is new, with no branch to mispredict.
  used[used_count] = slot
  new_count = used_count + Int(slots[slot].column == no_column)

  slots[slot].column = entry.column
  carries.add_product(slot, edit slots[slot].value, scale, entry.value)

  new_count
}

// Does the same, unless the column has no sum.
inline fn add_if_present(edit slots: [Entry], edit carries: Carries, scale: Int, entry: Entry) {
  proved require is_searchable(slots) and has_no_stray_sum(slots, carries) and entry.column >= 0
  claim is_searchable(slots) and has_no_stray_sum(slots, carries)
  claim every slot, held in slots { held.column == (old slots)[slot].column }
  claim every column: Int {
    if column >= 0 and slot_of(old slots, column) >= 0 {
      slot_of(slots, column) >= 0
        and sum_in(slots, carries, column)
          == sum_in(old slots, old carries, column)
            + (if column == entry.column { scale * entry.value } else { 0 })
    }
  }

  slot = find_slot(slots, entry.column)
  if slots[slot].column == no_column { return }
  carries.add_product(slot, edit slots[slot].value, scale, entry.value)
}

inline fn passes(filter: [u64], column: Int) -> Bool {
  claim result == is_in_filter(filter, column)

  (filter[filter_word(filter, column)] & filter_bit(column)) != 0
}

inline fn add_to_filter(edit filter: [u64], column: Int) {
  claim every other: Int {
    if other == column or is_in_filter(old filter, other) { is_in_filter(filter, other) }
  }

  edit word = filter[filter_word(filter, column)]
  word |= filter_bit(column)
}

spec fn is_in_filter(filter: [u64], column: Int) -> Bool {
  index = (column >> 6) & (filter.size - 1)
  0 <= index < filter.size and has_bit(filter[index], column & 63)
}

pub HashTable is Accumulator {
  spec fn is_valid(self) -> Bool {
    @slot_count <= @slots.size
      and @used_count <= @used.size
      and is_searchable(@slots[..@slot_count])
      and has_no_stray_sum(@slots[..@slot_count], @carries)
      and lists_used(@used[..@used_count], @slots[..@slot_count])
      and every slot in @slot_count..@slots.size { @slots[slot] == vacant }
  }

  // A bit that's left in the filter could only cost time.
  spec fn is_clear(self) -> Bool {
    @used_count == 0 and @carries.is_empty() and every slot in @slots { slot == vacant }
  }

  spec fn is_admitted(self, column: Int) -> Bool {
    @has(column) and @slot_count <= @filter.size and is_in_filter(@filter[..@slot_count], column)
  }

  spec fn sum(self, column: Int) -> Int {
    if @slot_count <= @slots.size { sum_in(@slots[..@slot_count], @carries, column) } else { 0 }
  }

  fn add(edit self, scale: Int, entries: [Entry]) {
    claim every entry in entries { @has(entry.column) }

    edit slots = @slots[..@slot_count]
    var used_count = @used_count
    for at, entry in entries {
      invariant used_count <= @used.size and lists_used(@used[..used_count], slots)
      invariant every i in 0..at { slot_of(slots, entries[i].column) >= 0 }
      invariant every column: Int {
        sum_in(slots, @carries, column)
          == (old self).sum(column) + scale * value_at(entries[..at], column)
      }

      used_count = add_term(edit slots, edit @carries, edit @used, used_count, scale, entry)
    }

    @used_count = used_count
  }

  fn admit(edit self, entries: [Entry]) {
    @add(0, entries)
    edit filter = @filter[..@slot_count]
    for at, entry in entries {
      invariant every i in 0..at { is_in_filter(filter, entries[i].column) }

      add_to_filter(edit filter, entry.column)
    }
  }

  fn add_admitted(edit self, scale: Int, entries: [Entry]) {
    edit slots = @slots[..@slot_count]
    filter = @filter[..@slot_count]
    for at, entry in entries {
      invariant every column: Int {
        if (old self).is_admitted(column) {
          slot_of(slots, column) >= 0
            and sum_in(slots, @carries, column)
              == (old self).sum(column) + scale * value_at(entries[..at], column)
        }
      }

      proof sparse.value_of_prefix(entries, at)
      if passes(filter, entry.column) { add_if_present(edit slots, edit @carries, scale, entry) }
    }
  }

  fn get(self, column: Int) -> Int? {
    slot = find_slot(@slots[..@slot_count], column)
    if @carries.fits(slot) { @slots[slot].value } else { none }
  }

  fn has_carries(self) -> Bool { @carries.is_in_use }

  fn list(self) -> List<Sum> {
    @used[..@used_count].map(slot => @carries.sum_of(slot, @slots[slot].column, @slots[slot].value))
  }

  fn clear(edit self) {
    edit filter = @filter[..@slot_count]
    for at, slot in @used[..@used_count] {
      invariant every i in 0..at { @slots[@used[i]] == vacant and @carries.count(@used[i]) == 0 }
      invariant every other, held in @slots { held == vacant or held == (old @slots)[other] }
      invariant every other: Int {
        @carries.count(other) == 0 or @carries.count(other) == (old @carries).count(other)
      }

      filter[filter_word(filter, @slots[slot].column)] = 0
      @slots[slot] = vacant
      @carries.clear(slot)
    }

    @used_count = 0
    @carries.finish_row()
  }

  fn size(self) -> Size { @used_count }

  fn drain(edit self, edit out: [Entry]) -> Size fails SumTooLarge {
    if @carries.is_in_use and @first_overflow() is some(column) { fail SumTooLarge { column } }

    count = take_sums(edit @slots[..@slot_count], @used[..@used_count], edit @unsorted)
    @used_count = 0
    @carries.finish_row()
    ordering.sort_with_scratch(@unsorted[..count], edit out[..count], edit @bucket_counts)
    proof sparse.sorting_tidies(out[..count], @unsorted[..count])
    count
  }
}

spec fn HashTable.has(self, column: Int) -> Bool {
  column >= 0 and @slot_count <= @slots.size and slot_of(@slots[..@slot_count], column) >= 0
}

// Empties the used slots. Their sums that aren't zero go to the front of `out`, and are counted.
inline fn take_sums(edit slots: [Entry], used: [Size], edit out: [Entry]) -> Size {
  proved require is_searchable(slots) and lists_used(used, slots)
  proved require every held in slots { held.column >= 0 or held == vacant }
  claim every held in slots { held == vacant }
  claim result <= out.size
    and not sparse.has_repeat(out[..result])
    and every entry in out[..result] { entry.value != 0 }
  claim every column: Int { value_at(out[..result], column) == low_in(old slots, column) }

  var count = 0
  for slot in used {
    invariant every other, held in slots { held == vacant or held == (old slots)[other] }
    invariant every taken in out[..count] {
      taken.value != 0 and is_taken(taken.column, slots, old slots)
    }

    invariant every column: Int {
      value_at(out[..count], column)
        == if is_taken(column, slots, old slots) { low_in(old slots, column) } else { 0 }
    }

    entry = replace(edit slots[slot], vacant)
    out[count] = entry
    count += Int(entry.value != 0)
  }

  count
}

// Returns the lowest column whose sum doesn't fit in an Int.
fn HashTable.first_overflow(self) -> Int? {
  proved require @is_valid()
  claim if result is some(column) {
    not fits_int(@sum(column)) and every earlier in 0..column { fits_int(@sum(earlier)) }
  } else {
    every slot: Int { @carries.count(slot) == 0 }
  }

  var first: Int? = none
  for at, slot in @used[..@used_count] {
    invariant if first is some(lowest) { not fits_int(@sum(lowest)) }
    invariant every i in 0..at {
      @carries.count(@used[i]) == 0 or (first is some(lowest) and lowest <= @slots[@used[i]].column)
    }

    column = @slots[slot].column
    if not @carries.fits(slot) { first = min(column, first else column) }
  }

  first
}
