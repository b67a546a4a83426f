// Cuts a row down to the entries that it keeps, in place, once it has been summed under its mask.
//
// A loop over single entries would take as long as summing the row did, so these work on blocks.
part proofs/sieve

import masks
import cpu/simd512
import ../basics/bitmap
import ../matrix { Entry }
import ../product/choices { Choices }
import ../specs/best_entries
import ../specs/ordinary
import ../specs/sparse { value_at }

const block_size = 16

// Finding a cut reads its values many times. So a long row is first thinned by the cut for its
// peaks, each of which is the best of a group of this many entries. Only the groups of the best
// peaks can have a better entry, so few are left, in whatever order the row has its values.
const min_group_size = 4
const max_group_size = 32

// This fills up a row's last block. Like any entry whose value is zero, it's never kept.
const padding = Entry { column: Int.max_value(), value: 0 }

// A cut lets through the entries above its value, and the first `ties` of those that equal it.
data Cut { value: Int, ties: Size }

pub type Sieve { peaks: List<Int> = [] }

pub fn Sieve.new() -> Sieve { Sieve {} }

// Leaves just the entries that the choices keep of this row of the product.
pub simd fn Sieve.sift(edit self, edit entries: List<Entry>, choices: Choices, row: Size) {
  proved require sparse.is_tidy(entries)
  proved require every entry in entries {
    choices.mask is not some(wanted) or wanted.at(row, entry.column) != 0
  }

  claim best_entries.are_best_entries(entries, old entries, choices, row)

  simd512.enable()
  size = entries.size
  if choices.keeps_whole_row(size) { return }
  pad(edit entries)
  if choices.exclusion is some(excluded) { strike(edit entries, excluded.row(row)) }
  if choices.no_diagonal { strike(edit entries, [Entry(row, 1)]) }
  floor = choices.floor else Int.min_value()
  limit = choices.limit else entries.size
  spec pool = entries
  prove every entry in pool {
    if is_reaching(entry, floor) {
      (old entries).has(entry) and ordinary.is_candidate(entry.value, choices, row, entry.column)
    }
  }

  prove every at, entry in old entries {
    if ordinary.is_candidate(entry.value, choices, row, entry.column) {
      pool[at] == entry and is_reaching(entry, floor)
    }
  }

  @keep_best(edit entries, size, floor, limit)
  proof if choices.limit is none { top_has_all(entries, pool, floor) }
}

// Keeps the best `limit` of the entries that reach the floor. `size` doesn't count the padding.
inline fn Sieve.keep_best(
  edit self,
  edit entries: List<Entry>,
  size: Size,
  floor: Int,
  limit: Size,
) {
  proved require is_padded(entries) and size <= entries.size and is_blank_from(entries, size)
  claim is_top(entries, old entries, floor, limit) and entries.size <= limit

  if size <= limit {
    cut = Cut { value: floor, ties: limit }
    proof floor_gives_top(entries, size, cut, floor, limit)
    entries.truncate(keep(edit entries, cut))
    return
  }

  // There have to be well over `limit` peaks, or their cut would be too low to help.
  group_size = min(entries.size.ceil_div((2 * limit + 1).round_up(block_size)), max_group_size)
  if group_size < min_group_size {
    @cut_down(edit entries, 1, floor, limit)
    return
  }

  @cut_down(edit entries, group_size, floor, limit)
  if entries.size <= limit { return }
  spec thinned = entries
  pad(edit entries)
  spec padded = entries
  @cut_down(edit entries, 1, floor, limit)
  proof top_of_top(entries, padded, thinned, old entries, floor, limit)
}

// Applies the cut that suits the peaks to all the entries. Whatever it drops isn't among the best.
inline fn Sieve.cut_down(
  edit self,
  edit entries: List<Entry>,
  group_size: Size,
  floor: Int,
  limit: Size,
) {
  proved require is_padded(entries) and group_size >= 1
  claim is_top(entries, old entries, floor, limit)
  claim if group_size == 1 { entries.size <= limit }

  @peaks.grow_to((entries.size / block_size).ceil_div(group_size) * block_size, 0)
  count = list_peaks(entries, group_size, floor, edit @peaks)
  cut = find_cut(@peaks[..count], floor, limit)
  proof peaks_give_top(entries, @peaks[..count], group_size == 1, cut, floor, limit)
  entries.truncate(keep(edit entries, cut))
}

// Writes the peak of each group to the front of `peaks`, and returns how many there are. A group is
// the entries that have the same place in each of some adjacent blocks.
inline fn list_peaks(entries: [Entry], group_size: Size, floor: Int, edit peaks: [Int]) -> Size {
  proved require entries.size % block_size == 0 and group_size >= 1
  claim result <= peaks.size and result % block_size == 0
  claim are_peaks(peaks[..result], entries, floor, group_size == 1)
  claim never allocates

  var count = 0, first = 0
  while first < entries.size {
    invariant 0 <= first <= entries.size and first % block_size == 0

    // The peaks so far stand for the entries so far.
    invariant are_peaks(peaks[..count], entries[..first], floor, group_size == 1)

    end = min(first + group_size * block_size, entries.size)
    best = peaks_of(entries[first..end], floor)
    spec earlier = peaks[..count]
    edit to = peaks[count..count + block_size]
    for k in 0..block_size { to[k] = best[k] }
    prove peaks[..count + block_size] == earlier + best[..]
    (count, first) = (count + block_size, end)
  }

  count
}

// Returns the best value at each place in some blocks, or the floor if none is better.
inline fn peaks_of(entries: [Entry], floor: Int) -> [Int; block_size] {
  proved require entries.size % block_size == 0
  claim are_peaks(result, entries, floor, entries.size <= block_size)

  var best = [floor; block_size], first = 0
  while first < entries.size {
    invariant 0 <= first <= entries.size and first % block_size == 0
    invariant are_peaks(best, entries[..first], floor, first <= block_size)

    block = entries[first..first + block_size]
    spec before = best
    for k in 0..block_size { best[k] = raised(best[k], block[k], floor) }
    proof raising_gives_peaks(best, before, entries, first, floor)
    first += block_size
  }

  best
}

inline fn raised(peak: Int, entry: Entry, floor: Int) -> Int {
  max(peak, if entry.value == 0 { floor } else { entry.value })
}

inline fn pad(edit entries: List<Entry>) {
  proved require sparse.is_ascending(entries)
  claim is_padded(entries) and is_padding_of(entries, old entries)

  entries.grow_to(entries.size.round_up(block_size), padding)
}

// Sets the values in the marked columns to zero.
inline fn strike(edit entries: [Entry], marks: [Entry]) {
  proved require is_padded(entries) and sparse.is_tidy(marks)
  claim is_padded(entries)
  claim every at, entry in entries { is_struck(entry, (old entries)[at], marks) }
  claim never allocates

  proof sparse.values_are_stored(marks)
  var next = 0
  for index in 0..entries.size / block_size {
    invariant every at, entry in entries {
      if at < index * block_size {
        is_struck(entry, (old entries)[at], marks)
      } else {
        entry == (old entries)[at]
      }
    }

    invariant every at in index * block_size..entries.size {
      every i in 0..next {
        marks[i].column < entries[at].column or entries[at].value == 0
      }
    }

    edit block = entries[index * block_size..(index + 1) * block_size]
    var hits = u64(0)
    while next < marks.size and marks[next].column <= block[block_size - 1].column {
      invariant 0 <= next <= marks.size and are_hits(hits, block, marks, next)

      column = marks[next].column
      hits |= masks.bitmask_x16(k => block[k].column == column)
      next += 1
    }

    zero_values(edit block, hits)
  }
}

inline fn zero_values(edit block: [Entry], hits: u64) {
  proved require block.size == block_size
  claim every k, entry in block {
    entry.column == (old block)[k].column
      and entry.value == if has_bit(hits, k) { 0 } else { (old block)[k].value }
  }

  var rest = hits
  while rest != 0 {
    invariant every k, entry in block {
      entry.column == (old block)[k].column
        and (has_bit(hits, k) or not has_bit(rest, k))
        and entry.value
          == if has_bit(hits, k) and not has_bit(rest, k) { 0 } else { (old block)[k].value }
    }

    block[masks.first_set_bit(rest)].value = 0
    rest = masks.clear_first_set_bit(rest)
  }
}

// Returns a cut that lets through `limit` of the peaks, or else is as low as the floor. It halves a
// range of values by counting, which moves nothing and has no branch to mispredict.
inline fn find_cut(peaks: [Int], floor: Int, limit: Size) -> Cut {
  proved require peaks.size % block_size == 0
  claim suits(result, peaks, floor, limit)
  claim never allocates

  if peaks.size == block_size {
    value = value_of_rank(peaks, floor, limit)
    if value < Int.max_value() and Size.of(limit - count_from(peaks, value + 1)) is some(ties) {
      return Cut { value, ties }
    }
  }

  var low = Int.max_value(), high = floor, count = 0
  for at, peak in peaks {
    invariant high >= floor and (low > floor or floor == Int.max_value())
    invariant every i in 0..at { peaks[i] <= high and (peaks[i] <= floor or low <= peaks[i]) }
    invariant count == peak_count(peaks[..at], floor + 1)

    (low, high) = (min(low, if peak > floor { peak } else { Int.max_value() }), max(high, peak))
    count += Int(peak > floor)
  }

  if count <= limit { return Cut { value: floor, ties: limit - count } }
  var above = 0
  while low < high {
    invariant floor < low <= high and peak_count(peaks, low) > limit
    invariant above == peak_count(peaks, high + 1) <= limit

    middle = Int((i128(low) + high + 1) >> 1)
    count = count_from(peaks, middle)
    if count == limit { return Cut { value: middle, ties: limit } }
    is_enough = count > limit
    low = if is_enough { middle } else { low }
    high = if is_enough { high } else { middle - 1 }
    above = if is_enough { above } else { count }
  }

  Cut { value: low, ties: limit - above }
}

// Returns the best peak that `rank` of them reach, or else the floor. In one block, comparing every
// pair is quicker than halving, since no step waits for the one before.
inline fn value_of_rank(peaks: [Int], floor: Int, rank: Size) -> Int {
  require peaks.size == block_size
  claim result == floor or (result > floor and peak_count(peaks, result) >= rank)

  var values = [0; block_size], ranks = [0; block_size]
  for k in 0..block_size { values[k] = peaks[k] }
  for at, peak in peaks {
    invariant every k in 0..block_size { 0 <= ranks[k] <= at }
    invariant every k in 0..block_size { ranks[k] == peak_count(peaks[..at], values[k]) }

    for k in 0..block_size { ranks[k] += Int(peak >= values[k]) }
  }

  var best = floor
  for k in 0..block_size {
    invariant best == floor or (best > floor and peak_count(peaks, best) >= rank)

    best = max(best, if ranks[k] >= rank { values[k] } else { floor })
  }

  best
}

inline fn count_from(peaks: [Int], least: Int) -> Size {
  proved require peaks.size % block_size == 0
  claim result == peak_count(peaks, least)

  var count = 0
  for index in 0..peaks.size / block_size {
    invariant count == peak_count(peaks[..index * block_size], least)

    block = peaks[index * block_size..(index + 1) * block_size]
    reaching = u64(masks.bitmask_x16(k => block[k] >= least))
    proof bits_count_peaks(reaching, block, block_size, least)
    proof bitmap.last_rank_is_count(reaching)
    proof bitmap.rank_grows(reaching, block_size, 64)
    count += reaching.count_ones()
  }

  count
}

inline fn reaches(entry: Entry, least: Int) -> Bool { (entry.value >= least) & (entry.value != 0) }

// Moves the entries that a cut lets through to the front, in order, and returns how many there are.
inline fn keep(edit entries: [Entry], cut: Cut) -> Size {
  proved require entries.size % block_size == 0
  claim result <= entries.size and entries[..result] == let_through(old entries, entries.size, cut)
  claim never allocates

  var count = 0, ties: Int = cut.ties
  for index in 0..entries.size / block_size {
    invariant has_kept(entries, count, ties, old entries, index * block_size, cut)

    // Most of a row may tie, so the ties aren't visited once there's no room for them.
    least = if ties <= 0 and cut.value < Int.max_value() { cut.value + 1 } else { cut.value }
    first = index * block_size
    block = entries[first..first + block_size]
    var rest = u64(masks.bitmask_x16(k => reaches(block[k], least)))
    spec var from = 0
    while rest != 0 {
      invariant 0 <= from <= block_size
        and has_kept(entries, count, ties, old entries, first + from, cut)
      invariant least == cut.value or ties <= 0
      invariant every k in 0..64 {
        has_bit(rest, k)
          == (from <= k < block_size and is_reaching((old entries)[first + k], least))
      }

      at = first + masks.first_set_bit(rest)
      proof skipping_loses_nothing(old entries, first + from, at, cut)
      entry = entries[at]
      entries[count] = entry
      count += Int((entry.value > cut.value) | (ties > 0))
      ties -= Int(entry.value == cut.value)
      rest = masks.clear_first_set_bit(rest)
      spec from = at - first + 1
    }

    proof skipping_loses_nothing(old entries, first + from, first + block_size, cut)
  }

  count
}
