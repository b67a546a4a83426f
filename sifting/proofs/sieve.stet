// Why a cut lets through a row's best entries, and as many of them as it should.
part of sieve

// Whether the entries are a sorted row, and then enough padding to make whole blocks.
spec fn is_padded(entries: [Entry]) -> Bool {
  entries.size % block_size == 0 and every j in 0..entries.size {
    every i in 0..j {
      entries[i].column < entries[j].column or entries[j] == padding
    }
  }
}

spec fn is_padding_of(padded: [Entry], entries: [Entry]) -> Bool {
  entries.size <= padded.size and every at, entry in padded {
    entry == if at < entries.size { entries[at] } else { padding }
  }
}

spec fn is_blank_from(entries: [Entry], start: Size) -> Bool {
  every at in start..entries.size { entries[at].value == 0 }
}

spec fn is_struck(entry: Entry, was: Entry, marks: [Entry]) -> Bool {
  entry.column == was.column
    and entry.value == if value_at(marks, was.column) != 0 { 0 } else { was.value }
}

// Whether the bits stand for marked columns, and take in all of the first `count` marks.
spec fn are_hits(hits: u64, block: [Entry], marks: [Entry], count: Int) -> Bool {
  count <= marks.size and every k, entry in block {
    if has_bit(hits, k) {
      value_at(marks, entry.column) != 0
    } else {
      entry.value == 0 or every i in 0..count { marks[i].column != entry.column }
    }
  }
}

spec fn is_reaching(entry: Entry, least: Int) -> Bool { entry.value >= least and entry.value != 0 }

spec fn reach_count(entries: [Entry], least: Int) -> Int {
  entries.count(entry => is_reaching(entry, least))
}

spec fn peak_count(peaks: [Int], least: Int) -> Int { peaks.count(peak => peak >= least) }

proof fn bits_count_peaks(bits: u64, peaks: [Int], end: Int, least: Int) {
  require 0 <= end <= peaks.size <= 64
  require every k, peak in peaks { has_bit(bits, k) == (peak >= least) }
  decreases end
  claim bitmap.rank_in(bits, end) == peak_count(peaks[..end], least)

  if end > 0 { bits_count_peaks(bits, peaks, end - 1, least) }
}

// Whether each value above the floor is reached by at least as many entries as peaks, or by exactly
// as many.
spec fn are_peaks(peaks: [Int], entries: [Entry], floor: Int, are_all: Bool) -> Bool {
  every least: Int {
    if least > floor {
      peak_count(peaks, least) <= reach_count(entries, least)
        and (not are_all or peak_count(peaks, least) == reach_count(entries, least))
    }
  }
}

proof fn raising_gives_peaks(best: [Int], before: [Int], entries: [Entry], first: Int, floor: Int) {
  require 0 <= first <= entries.size - block_size, best.size == before.size == block_size
  require are_peaks(before, entries[..first], floor, false)
  require every k, peak in best { peak == raised(before[k], entries[first + k], floor) }
  claim are_peaks(best, entries[..first + block_size], floor, first == 0)

  block = entries[first..first + block_size]
  prove every least: Int {
    if least > floor {
      reach_count(block, least)
        <= peak_count(best, least)
        <= peak_count(before, least) + reach_count(block, least)
    }
  }
}

// Whether a cut lets through `limit` of the peaks, or else has room for as many at the floor.
spec fn suits(cut: Cut, peaks: [Int], floor: Int, limit: Int) -> Bool {
  room = peak_count(peaks, cut.value + 1) + cut.ties
  if cut.value == floor {
    room == limit
  } else {
    cut.value > floor and min(peak_count(peaks, cut.value), room) == limit
  }
}

// How many more ties a cut has room for, after the entries before `end`.
spec fn room_at(entries: [Entry], end: Int, cut: Cut) -> Int {
  decreases end
  claim 0 <= result <= cut.ties

  if not (0 < end <= entries.size) { return cut.ties }
  is_tie = entries[end - 1].value == cut.value and cut.value != 0
  max(room_at(entries, end - 1, cut) - Int(is_tie), 0)
}

spec fn is_let_through(entry: Entry, cut: Cut, room: Int) -> Bool {
  is_reaching(entry, cut.value) and (entry.value > cut.value or room > 0)
}

// What a cut lets through of the entries before `end`.
spec fn let_through(entries: [Entry], end: Int, cut: Cut) -> [Entry] {
  decreases end

  if not (0 < end <= entries.size) { return [] }
  earlier = let_through(entries, end - 1, cut)
  entry = entries[end - 1]
  if is_let_through(entry, cut, room_at(entries, end - 1, cut)) {
    earlier + [entry]
  } else {
    earlier
  }
}

// Whether `keep` has dealt with the entries before `end`, and left the others alone.
spec fn has_kept(
  entries: [Entry],
  count: Int,
  ties: Int,
  was: [Entry],
  end: Int,
  cut: Cut,
) -> Bool {
  0 <= count <= end <= entries.size == was.size
    and entries[..count] == let_through(was, end, cut)
    and max(ties, 0) == room_at(was, end, cut)
    and every at in end..entries.size { entries[at] == was[at] }
}

proof fn skipping_loses_nothing(entries: [Entry], from: Int, to: Int, cut: Cut) {
  require 0 <= from <= to <= entries.size
  require every at in from..to {
    not is_let_through(entries[at], cut, room_at(entries, from, cut))
  }

  decreases to - from
  claim let_through(entries, to, cut) == let_through(entries, from, cut)
  claim room_at(entries, to, cut) == room_at(entries, from, cut)

  if from < to { skipping_loses_nothing(entries, from, to - 1, cut) }
}

proof fn counts_the_yield(entries: [Entry], end: Int, cut: Cut) {
  spec above = reach_count(entries[..end], cut.value + 1)
  spec tie_count = reach_count(entries[..end], cut.value) - above

  require 0 <= end <= entries.size
  decreases end

  claim tie_count >= 0 and room_at(entries, end, cut) == max(cut.ties - tie_count, 0)
  claim let_through(entries, end, cut).size == above + min(cut.ties, tie_count)

  if end > 0 { counts_the_yield(entries, end - 1, cut) }
}

proof fn keeps_the_better(entries: [Entry], end: Int, cut: Cut) {
  spec kept = let_through(entries, end, cut)

  require 0 <= end <= entries.size, is_padded(entries)
  decreases end

  claim sparse.is_tidy(kept)
  claim every entry in kept { is_reaching(entry, cut.value) and entries[..end].has(entry) }
  claim every entry in entries[..end] {
    if entry.value != 0 and not kept.has(entry) {
      (entry.value < cut.value or (entry.value == cut.value and room_at(entries, end, cut) == 0))
        and best_entries.all_beat(kept, entry)
    }
  }

  if end > 0 { keeps_the_better(entries, end - 1, cut) }
}

// Whether `kept` has at least the best `limit` of the entries that reach the floor, with no gaps.
spec fn is_top(kept: [Entry], pool: [Entry], floor: Int, limit: Int) -> Bool {
  sparse.is_tidy(kept)
    and (every entry in kept { is_reaching(entry, floor) and pool.has(entry) })
    and every entry in pool {
      if is_reaching(entry, floor) and not kept.has(entry) {
        kept.size >= limit and best_entries.all_beat(kept, entry)
      }
    }
}

proof fn peaks_give_top(
  entries: [Entry],
  peaks: [Int],
  are_all: Bool,
  cut: Cut,
  floor: Int,
  limit: Int,
) {
  spec kept = let_through(entries, entries.size, cut)

  require is_padded(entries), are_peaks(peaks, entries, floor, are_all)
  require suits(cut, peaks, floor, limit)

  claim is_top(kept, entries, floor, limit)
  claim if are_all { kept.size <= limit }

  counts_the_yield(entries, entries.size, cut)
  keeps_the_better(entries, entries.size, cut)
}

// A row that's within its limit loses only what's below the floor.
proof fn floor_gives_top(entries: [Entry], size: Size, cut: Cut, floor: Int, limit: Int) {
  spec kept = let_through(entries, entries.size, cut)

  require is_padded(entries), size <= min(entries.size, limit), is_blank_from(entries, size)
  require cut.value == floor, cut.ties == limit

  claim is_top(kept, entries, floor, limit) and kept.size <= limit

  skipping_loses_nothing(entries, size, entries.size, cut)
  counts_the_yield(entries, size, cut)
  keeps_the_better(entries, entries.size, cut)
}

proof fn top_of_top(
  kept: [Entry],
  padded: [Entry],
  thinned: [Entry],
  pool: [Entry],
  floor: Int,
  limit: Int,
) {
  require is_top(thinned, pool, floor, limit), is_padding_of(padded, thinned)
  require is_top(kept, padded, floor, limit)
  claim is_top(kept, pool, floor, limit)

  if kept.size < limit { pigeonhole(thinned, entry => entry, kept) }
}

// A limit of the pool's own size leaves nothing out.
proof fn top_has_all(kept: [Entry], pool: [Entry], floor: Int) {
  require is_top(kept, pool, floor, pool.size)
  claim every entry in pool {
    if is_reaching(entry, floor) { kept.has(entry) }
  }

  pigeonhole(kept, entry => entry, pool)
}
