// Sums a row in a hash table, with open addressing and linear probing.
import ./accumulator { Accumulator, SumTooLarge }
import ./matrix { Entry }
import ./ordering
import ./sums { Carries }

const no_column = -1
const vacant = Entry { column: no_column, value: 0 }

// The odd number that's nearest to 2^64 divided by the golden ratio.
const golden: u64 = 0x9e37_79b9_7f4a_7c15

pub type HashTable {
  // This only grows. A row uses just the first slot_count, so a short row stays in the cache.
  slots: List<Entry> = [],
  slot_count: Size = 0,
  carries: Carries = Carries(),

  // The first used_count of these are the slots that hold a column, and only those are cleared.
  used: List<Size> = [],
  used_count: Size = 0,

  // Under a mask, most terms aren't wanted, and it's slow to search for what isn't there. So each
  // admitted column sets one of these bits, and a term whose bit is clear is skipped at once.
  filter: List<u64> = [],

  // Scratch space for sorting a row.
  unsorted: List<Entry> = [],
  bucket_counts: List<Int> = [],
}

pub fn HashTable.new() -> HashTable { HashTable {} }

// Returns the smallest power of two that leaves a table at least half empty. So a search always
// ends, and is usually short.
fn slot_count_for(bound: Size) -> Size {
  require bound >= 1
  claim result.is_power_of_two() and 2 * bound <= result < 4 * bound

  1 << (2 * bound - 1).bit_width()
}

// Makes room for a row of at most `bound` columns. Nothing else allocates.
pub fn HashTable.prepare(edit self, bound: Size) {
  require bound >= 1

  @slot_count = slot_count_for(bound)
  if @slots.size < @slot_count {
    @slots.grow_to(@slot_count, vacant)
    @carries.grow_to(@slot_count)
    @used.grow_to(@slot_count, 0)
    @filter.grow_to(@slot_count, 0)
    @unsorted.grow_to(@slot_count / 2, vacant)
    @bucket_counts.grow_to(@slot_count, 0)
  }
}

// Returns the slot that holds a column, or else the vacant one where it belongs.
inline fn find_slot(slots: [Entry], column: Int) -> Size {
  last = slots.size - 1
  var slot = hash(column) & last
  while slots[slot].column != column and slots[slot].column != no_column {
    slot = (slot + 1) & last
  }

  slot
}

// One multiplication isn't enough, as it crowds columns of some spacings into a few slots.
inline fn hash(column: Int) -> Int {
  mixed = u64.wrap(column) *% golden
  Int((mixed ^ (mixed >> 32)).mul_high(golden) >> 1)
}

inline fn filter_word(filter: [u64], column: Int) -> Int { (column >> 6) & (filter.size - 1) }

inline fn filter_bit(column: Int) -> u64 { u64(1) << (column & 63) }

pub HashTable is Accumulator {
  fn add(edit self, scale: Int, entries: [Entry]) {
    edit slots = @slots[..@slot_count]
    var used_count = @used_count
    for entry in entries {
      slot = find_slot(slots, entry.column)

      // This keeps the slot's number only if the slot is new, with no branch to mispredict.
      @used[used_count] = slot
      used_count += Int(slots[slot].column == no_column)

      slots[slot].column = entry.column
      @carries.add_product(slot, edit slots[slot].value, scale, entry.value)
    }

    @used_count = used_count
  }

  fn admit(edit self, entries: [Entry]) {
    @add(0, entries)
    edit filter = @filter[..@slot_count]
    for entry in entries {
      filter[filter_word(filter, entry.column)] |= filter_bit(entry.column)
    }
  }

  fn add_admitted(edit self, scale: Int, entries: [Entry]) {
    edit slots = @slots[..@slot_count]
    filter = @filter[..@slot_count]
    for entry in entries {
      if (filter[filter_word(filter, entry.column)] & filter_bit(entry.column)) == 0 { continue }
      slot = find_slot(slots, entry.column)
      if slots[slot].column == no_column { continue }
      @carries.add_product(slot, edit slots[slot].value, scale, entry.value)
    }
  }

  fn get(self, column: Int) -> Int? {
    slot = find_slot(@slots[..@slot_count], column)
    if @carries.fits(slot) { @slots[slot].value } else { none }
  }

  fn clear(edit self) {
    edit filter = @filter[..@slot_count]
    for slot in @used[..@used_count] {
      filter[filter_word(filter, @slots[slot].column)] = 0
      @slots[slot] = vacant
      @carries.clear(slot)
    }

    @used_count = 0
    @carries.finish_row()
  }

  fn size(self) -> Size { @used_count }

  fn drain(edit self, edit out: [Entry]) -> Size fails SumTooLarge {
    if @carries.is_in_use and @first_overflow() is some(column) { fail SumTooLarge { column } }

    var count = 0
    for slot in @used[..@used_count] {
      entry = replace(edit @slots[slot], vacant)
      @unsorted[count] = entry
      count += Int(entry.value != 0)
    }

    @used_count = 0
    @carries.finish_row()
    ordering.sort_with_scratch(@unsorted[..count], edit out[..count], edit @bucket_counts)
    count
  }
}

// Returns the lowest column whose sum doesn't fit in an Int.
fn HashTable.first_overflow(self) -> Int? {
  var first: Int? = none
  for slot in @used[..@used_count] {
    column = @slots[slot].column
    if not @carries.fits(slot) { first = min(column, first else column) }
  }

  first
}

spec fn HashTable.is_empty(self) -> Bool {
  @used_count == 0
    and @carries.is_empty()
    and (every slot in @slots { slot == vacant })
    and every word in @filter { word == 0 }
}
