// Cuts a row down to the entries that it keeps, in place, once it has been summed under its mask.
//
// A loop over single entries would take as long as summing the row did, so these work on blocks.
part proofs/sieve

import masks
import cpu/simd512
import ./choices { Choices }
import ./matrix { Entry }
import ./ordinary
import ./ranking
import ./sparse { value_at }

const block_size = 32

// Finding a cut reads a row many times. So a long row is first thinned by the cut for a sample of
// it.
const blocks_per_sampled_block = 16

// With up to this many entries, a cut is found sooner without the padding, one entry at a time.
const max_tiny_size = 7

// This fills up a row's last block. Like any entry whose value is zero, it's never kept.
const padding = Entry { column: Int.max_value(), value: 0 }

// A cut lets through the entries above its value, and the first `ties` of those that equal it.
data Cut { value: Int, ties: Size }

// Leaves just the entries that the choices keep of this row of the product.
pub fn sift(edit entries: List<Entry>, choices: Choices, row: Size) {
  proved require sparse.is_tidy(entries)
  proved require every entry in entries {
    choices.mask is not some(wanted) or wanted.at(row, entry.column) != 0
  }

  claim ranking.are_best_entries(entries, old entries, choices, row)

  size = entries.size
  pad(edit entries)
  if choices.exclusion is some(excluded) { strike(edit entries, excluded.row(row)) }
  if choices.no_diagonal { strike(edit entries, [Entry(row, 1)]) }
  floor = choices.floor else Int.min_value()
  limit = choices.limit else entries.size
  spec pool = entries
  prove every entry in pool {
    if is_reaching(entry, floor) {
      (old entries).has(entry) and ordinary.is_candidate(entry.value, choices, row, entry.column)
    }
  }

  prove every at, entry in old entries {
    if ordinary.is_candidate(entry.value, choices, row, entry.column) {
      pool[at] == entry and is_reaching(entry, floor)
    }
  }

  keep_best(edit entries, size, floor, limit)
  proof if choices.limit is none { top_has_all(entries, pool, floor) }
}

// Keeps the best `limit` of the entries that reach the floor. `size` doesn't count the padding.
inline fn keep_best(edit entries: List<Entry>, size: Size, floor: Int, limit: Size) {
  proved require is_padded(entries) and size <= entries.size and is_blank_from(entries, size)
  claim is_top(entries, old entries, floor, limit) and entries.size <= limit

  sample_size = entries.size / (blocks_per_sampled_block * block_size) * block_size
  if sample_size <= limit {
    cut_down(edit entries, if size <= max_tiny_size { size } else { entries.size }, floor, limit)
    return
  }

  cut_down(edit entries, sample_size, floor, limit)
  spec thinned = entries
  pad(edit entries)
  spec padded = entries
  cut_down(edit entries, entries.size, floor, limit)
  proof top_of_top(entries, padded, thinned, old entries, floor, limit)
}

// Applies the cut that suits the first entries to them all. Whatever it drops isn't among the best.
inline fn cut_down(edit entries: List<Entry>, sample_size: Size, floor: Int, limit: Size) {
  proved require is_padded(entries) and sample_size <= entries.size
  claim is_top(entries, old entries, floor, limit)
  claim if is_blank_from(old entries, sample_size) { entries.size <= limit }

  cut = find_cut(entries[..sample_size], floor, limit)
  proof cut_gives_top(entries, sample_size, cut, floor, limit)
  entries.truncate(keep(edit entries, cut))
}

inline fn pad(edit entries: List<Entry>) {
  proved require sparse.is_ascending(entries)
  claim is_padded(entries) and is_padding_of(entries, old entries)

  entries.grow_to(entries.size.round_up(block_size), padding)
}

// Sets the values in the marked columns to zero.
simd fn strike(edit entries: [Entry], marks: [Entry]) {
  proved require is_padded(entries) and sparse.is_tidy(marks)
  claim is_padded(entries)
  claim every at, entry in entries { is_struck(entry, (old entries)[at], marks) }
  claim never allocates

  proof sparse.values_are_stored(marks)
  simd512.enable()
  var next = 0
  for index in 0..entries.size / block_size {
    invariant every at, entry in entries {
      if at < index * block_size {
        is_struck(entry, (old entries)[at], marks)
      } else {
        entry == (old entries)[at]
      }
    }

    invariant every at in index * block_size..entries.size {
      every i in 0..next {
        marks[i].column < entries[at].column or entries[at].value == 0
      }
    }

    edit block = entries[index * block_size..(index + 1) * block_size]
    var hits = u64(0)
    while next < marks.size and marks[next].column <= block[block_size - 1].column {
      invariant 0 <= next <= marks.size and are_hits(hits, block, marks, next)

      column = marks[next].column
      hits |= masks.bitmask_x32(k => block[k].column == column)
      next += 1
    }

    zero_values(edit block, hits)
  }
}

inline fn zero_values(edit block: [Entry], hits: u64) {
  proved require block.size == block_size
  claim every k, entry in block {
    entry.column == (old block)[k].column
      and entry.value == if has_bit(hits, k) { 0 } else { (old block)[k].value }
  }

  var rest = hits
  while rest != 0 {
    invariant every k, entry in block {
      entry.column == (old block)[k].column
        and (has_bit(hits, k) or not has_bit(rest, k))
        and entry.value
          == if has_bit(hits, k) and not has_bit(rest, k) { 0 } else { (old block)[k].value }
    }

    block[masks.first_set_bit(rest)].value = 0
    rest = masks.clear_first_set_bit(rest)
  }
}

// Returns a cut that lets through `limit` of the entries that reach the floor, or else all of them.
// It halves a range of values by counting, which moves nothing and has no branch to mispredict.
simd fn find_cut(entries: [Entry], floor: Int, limit: Size) -> Cut {
  claim suits(result, entries, floor, limit)
  claim never allocates

  simd512.enable()
  if entries.size <= limit or count_from(entries, floor) <= limit {
    return Cut { value: floor, ties: limit }
  }

  var low = Int.max_value(), high = floor, above = 0
  for at, entry in entries {
    invariant high >= floor and every i in 0..at { low <= entries[i].value <= high }

    (low, high) = (min(low, entry.value), max(high, entry.value))
  }

  low = max(low, floor)
  while low < high {
    invariant floor <= low <= high and reach_count(entries, low) > limit
    invariant above == reach_count(entries, high + 1) <= limit

    middle = Int((i128(low) + high + 1) >> 1)
    count = count_from(entries, middle)
    if count == limit { return Cut { value: middle, ties: limit } }
    is_enough = count > limit
    low = if is_enough { middle } else { low }
    high = if is_enough { high } else { middle - 1 }
    above = if is_enough { above } else { count }
  }

  Cut { value: low, ties: limit - above }
}

inline fn reaches(entry: Entry, least: Int) -> Bool { (entry.value >= least) & (entry.value != 0) }

inline fn count_from(entries: [Entry], least: Int) -> Size {
  claim result == reach_count(entries, least)

  entries.count(entry => reaches(entry, least))
}

// Moves the entries that a cut lets through to the front, in order, and returns how many there are.
simd fn keep(edit entries: [Entry], cut: Cut) -> Size {
  proved require entries.size % block_size == 0
  claim result <= entries.size and entries[..result] == let_through(old entries, entries.size, cut)
  claim never allocates

  simd512.enable()
  var count = 0, ties: Int = cut.ties
  for index in 0..entries.size / block_size {
    invariant has_kept(entries, count, ties, old entries, index * block_size, cut)

    // Most of a row may tie, so the ties aren't visited once there's no room for them.
    least = if ties <= 0 and cut.value < Int.max_value() { cut.value + 1 } else { cut.value }
    first = index * block_size
    block = entries[first..first + block_size]
    var rest = u64(masks.bitmask_x32(k => reaches(block[k], least)))
    spec var from = 0
    while rest != 0 {
      invariant 0 <= from <= block_size
        and has_kept(entries, count, ties, old entries, first + from, cut)
      invariant least == cut.value or ties <= 0
      invariant every k in 0..64 {
        has_bit(rest, k)
          == (from <= k < block_size and is_reaching((old entries)[first + k], least))
      }

      at = first + masks.first_set_bit(rest)
      proof skipping_loses_nothing(old entries, first + from, at, cut)
      entry = entries[at]
      entries[count] = entry
      count += Int((entry.value > cut.value) | (ties > 0))
      ties -= Int(entry.value == cut.value)
      rest = masks.clear_first_set_bit(rest)
      spec from = at - first + 1
    }

    proof skipping_loses_nothing(old entries, first + from, first + block_size, cut)
  }

  count
}
