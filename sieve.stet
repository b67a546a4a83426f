// Cuts a row down to the entries that it keeps, in place, once it has been summed under its mask.
//
// A loop over single entries would take as long as summing the row did, so these work on blocks.
import masks
import cpu/simd512
import ./choices { Choices }
import ./matrix { Entry }

const block_size = 32

// A long row is first thinned by a cut that suits this small a part of it.
const blocks_per_sampled_block = 16

// This fills up a row's last block. Like any entry whose value is zero, it's never kept.
const padding = Entry { column: Int.max_value(), value: 0 }

// A cut lets through the entries above its value, and the first `ties` of those that equal it.
data Cut { value: Int, ties: Int }

pub fn sift(edit entries: List<Entry>, choices: Choices, row: Size) {
  pad(edit entries)
  if choices.exclusion is some(excluded) { strike(edit entries, excluded.row(row)) }
  if choices.no_diagonal { strike(edit entries, [Entry(row, 1)]) }
  floor = choices.floor else Int.min_value()
  limit = choices.limit else entries.size
  sample_size = entries.size / (blocks_per_sampled_block * block_size) * block_size
  if sample_size > limit {
    entries.truncate(keep(edit entries, find_cut(entries[..sample_size], floor, limit)))
    pad(edit entries)
  }

  entries.truncate(keep(edit entries, find_cut(entries, floor, limit)))
}

inline fn pad(edit entries: List<Entry>) {
  entries.grow_to(entries.size.round_up(block_size), padding)
}

// Sets the values in the marked columns to zero.
simd fn strike(edit entries: [Entry], marks: [Entry]) {
  simd512.enable()
  var next = 0
  for index in 0..entries.size / block_size {
    edit block = entries[index * block_size..(index + 1) * block_size]
    var hits = u64(0)
    while next < marks.size and marks[next].column <= block[block_size - 1].column {
      column = marks[next].column
      hits |= masks.bitmask_x32(k => block[k].column == column)
      next += 1
    }

    while hits != 0 {
      block[masks.first_set_bit(hits)].value = 0
      hits = masks.clear_first_set_bit(hits)
    }
  }
}

// Returns a cut that lets through `limit` of the entries that reach the floor, or else all of them.
// It halves a range of values by counting, which moves nothing and has no branch to mispredict.
simd fn find_cut(entries: [Entry], floor: Int, limit: Size) -> Cut {
  simd512.enable()
  if entries.size <= limit or count_from(entries, floor) <= limit {
    return Cut { value: floor, ties: limit }
  }

  var low = Int.max_value(), high = floor, above = 0
  for entry in entries {
    (low, high) = (min(low, entry.value), max(high, entry.value))
  }

  low = max(low, floor)
  while low < high {
    middle = Int((i128(low) + high + 1) >> 1)
    count = count_from(entries, middle)
    if count == limit { return Cut { value: middle, ties: limit } }
    is_enough = count > limit
    low = if is_enough { middle } else { low }
    high = if is_enough { high } else { middle - 1 }
    above = if is_enough { above } else { count }
  }

  Cut { value: low, ties: limit - above }
}

inline fn reaches(entry: Entry, least: Int) -> Bool { (entry.value >= least) & (entry.value != 0) }

inline fn count_from(entries: [Entry], least: Int) -> Size {
  entries.count(entry => reaches(entry, least))
}

// Moves the entries that a cut lets through to the front, in order, and returns how many there are.
simd fn keep(edit entries: [Entry], cut: Cut) -> Size {
  simd512.enable()
  var count = 0, ties = cut.ties
  for index in 0..entries.size / block_size {
    // Most of a row may tie, so the ties aren't visited once there's no room for them.
    least = if ties <= 0 and cut.value < Int.max_value() { cut.value + 1 } else { cut.value }
    first = index * block_size
    block = entries[first..first + block_size]
    var rest = u64(masks.bitmask_x32(k => reaches(block[k], least)))
    while rest != 0 {
      entry = entries[first + masks.first_set_bit(rest)]
      entries[count] = entry
      count += Int((entry.value > cut.value) | (ties > 0))
      ties -= Int(entry.value == cut.value)
      rest = masks.clear_first_set_bit(rest)
    }
  }

  count
}
