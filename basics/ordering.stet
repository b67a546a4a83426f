// Sorts a row's entries by column, which mustn't be negative.
//
// A comparison sort mispredicts about every other branch, and would take longer than summing the
// row did. These sorts work out where each entry goes instead.
import ../matrix { Entry }
import ../specs/counting { count_before, count_below }

// Up to this many entries are sorted by rank, and more by bucket.
const max_ranked = 32

// A bucket with more entries than this is sorted by itself, since insertion would be too slow.
const max_inserted = 8

// This many halvings narrow any range of columns down to one.
type Halvings = Int where 0 <= it <= 56

pub spec fn is_in_order(entries: [Entry]) -> Bool {
  every j in 0..entries.size {
    every i in 0..j { entries[i].column <= entries[j].column }
  }
}

// Writes the entries to `out` in order.
pub fn sort_into(entries: [Entry], edit out: [Entry]) {
  require out.size == entries.size
  claim is_permutation(out, entries) and is_in_order(out)

  var counts = List.filled(if entries.size <= max_ranked { 0 } else { 2 * entries.size }, 0)
  sort_with_scratch(entries, edit out, edit counts)
}

// Does the same without allocating. A long row needs two counts for each entry.
pub fn sort_with_scratch(entries: [Entry], edit out: [Entry], edit counts: [Int]) {
  require out.size == entries.size, entries.size <= max_ranked or counts.size >= 2 * entries.size
  claim is_permutation(out, entries) and is_in_order(out)

  if entries.is_sorted_by(entry => entry.column) {
    out.copy_from(entries)
  } else if entries.size <= 3 {
    out.copy_from(entries)
    sort_by_insertion(edit out)
  } else if entries.size <= max_ranked {
    sort_short(entries, edit out)
  } else {
    sort_by_bucket(entries, edit out, edit counts[..2 * entries.size])
  }
}

simd fn sort_short(entries: [Entry], edit out: [Entry]) {
  require out.size == entries.size <= max_ranked
  claim is_permutation(out, entries) and is_in_order(out)

  if entries.size <= 16 {
    sort_by_rank<16>(entries, edit out)
  } else {
    sort_by_rank<max_ranked>(entries, edit out)
  }
}

// An entry's place is the number of keys below its own, and vectors count for all at once. A key
// includes the entry's position, so that a repeated column still gets a place of its own.
inline fn sort_by_rank<lanes>(entries: [Entry], edit out: [Entry]) {
  require out.size == entries.size <= lanes
  proved require lanes <= max_ranked
  claim is_permutation(out, entries) and is_in_order(out)

  var keys = [0; lanes], ranks = [0; lanes]
  for at, entry in entries { keys[at] = entry.column * max_ranked + at }
  spec all = range_list(0, entries.size).map(at => keys[at])
  for at in 0..entries.size {
    invariant every lane in 0..lanes { ranks[lane] == count_below(all[..at], keys[lane]) }

    key = keys[at]
    for lane in 0..lanes {
      invariant every k in 0..lanes {
        ranks[k] == count_below(all[..at], keys[k]) + Int(k < lane and key < keys[k])
      }

      ranks[lane] += Int(key < keys[lane])
    }
  }

  spec places = counting.places_of(all)
  prove every at in 0..all.size { ranks[at] == places[at] } by {
    counting.first_use_counts_none(all, at, all[at])
  }

  for at, entry in entries { out[ranks[at]] = entry }

  proof counting.shuffle_permutes(entries, out, places)
  prove every j in 0..out.size {
    every i in 0..j { out[i].column <= out[j].column }
  } by {
    (a, b) = (counting.source_of(places, i), counting.source_of(places, j))
    counting.places_follow_keys(all, b, a)
  }
}

// Deals the entries into buckets that each cover an equal range of columns. If the columns are
// spread out, few share a bucket, and little is left to do.
fn sort_by_bucket(entries: [Entry], edit out: [Entry], edit counts: [Int]) {
  require out.size == entries.size > max_ranked, counts.size == 2 * entries.size
  claim is_permutation(out, entries) and is_in_order(out)

  (lowest, highest) = column_range(entries)
  shift = ((highest - lowest) / counts.size).bit_width()

  edit buckets = counts[..((highest - lowest) >> shift) + 1]
  buckets.fill(0)
  spec keys = entries.map(entry => (entry.column - lowest) >> shift)
  for at, entry in entries {
    invariant every i in 0..at { 0 <= keys[i] < buckets.size }
    invariant every key in 0..buckets.size { buckets[key] == count_before(keys, at, key) }

    buckets[(entry.column - lowest) >> shift] += 1
  }

  // Each bucket's count turns into its start, and then, as it's filled, into its end.
  var total = 0, fullest = 0
  proof counting.count_below_ends(keys, buckets.size)
  for at, edit bucket in buckets {
    invariant total == count_below(keys, at)
    invariant every key in 0..buckets.size {
      buckets[key]
        == if key < at { count_below(keys, key) } else { count_before(keys, keys.size, key) }
    }

    fullest = max(fullest, bucket)
    total += replace(edit bucket, total)
  }

  spec places = counting.places_of(keys)
  for at, entry in entries {
    invariant every key in 0..buckets.size {
      buckets[key] == count_below(keys, key) + count_before(keys, at, key)
    }

    invariant every i in 0..at { out[places[i]] == entries[i] }

    edit next = buckets[(entry.column - lowest) >> shift]
    prove next == places[at]
    out[next] = entry
    next += 1
  }

  proof counting.shuffle_permutes(entries, out, places)
  if fullest > max_inserted { sort_crowded_buckets(edit out, buckets) }
  sort_by_insertion(edit out)
}

fn sort_crowded_buckets(edit entries: [Entry], ends: [Int]) {
  claim is_permutation(entries, old entries)

  var start = 0, scratch = [Entry(0, 0); max_ranked]
  for end in ends {
    if end - start > max_inserted { sort_if_crowded(edit entries[start..end], edit scratch) }

    start = end
  }
}

// A very full bucket is split at the middle of its columns, so their range halves each time.
fn sort_if_crowded(
  edit bucket: [Entry],
  edit scratch: [Entry; max_ranked],
  halvings: Halvings = 56,
) {
  decreases halvings
  claim is_permutation(bucket, old bucket)

  if bucket.size > max_ranked {
    (lowest, highest) = column_range(bucket)
    if lowest == highest or halvings == 0 { return }
    split = move_to_front(edit bucket, lowest + (highest - lowest) / 2)
    spec unsorted = bucket
    sort_if_crowded(edit bucket[..split], edit scratch, halvings - 1)
    proof counting.part_permutes(bucket, unsorted, 0, split)
    sort_if_crowded(edit bucket[split..], edit scratch, halvings - 1)
  } else if bucket.size > max_inserted {
    scratch[..bucket.size].copy_from(bucket)
    sort_short(scratch[..bucket.size], edit bucket)
  }
}

inline fn column_range(entries: [Entry]) -> (Int, Int) {
  var lowest = entries[0].column, highest = lowest
  for entry in entries {
    (lowest, highest) = (min(lowest, entry.column), max(highest, entry.column))
  }

  (lowest, highest)
}

// Moves the entries up to a column to the front, with no branch to mispredict, and counts them.
fn move_to_front(edit entries: [Entry], last_column: Int) -> Size {
  claim is_permutation(entries, old entries) and result <= entries.size

  var count = 0
  for at in 0..entries.size {
    is_early = entries[at].column <= last_column
    entries.swap(count, at)
    count += Int(is_early)
  }

  count
}

fn sort_by_insertion(edit entries: [Entry]) {
  claim is_permutation(entries, old entries) and is_in_order(entries)

  for next in 1..entries.size {
    invariant every j in 0..min(next, entries.size) {
      every i in 0..j { entries[i].column <= entries[j].column }
    }

    entry = entries[next]
    if entries[next - 1].column < entry.column { continue }

    var at = next
    while at > 0 and entries[at - 1].column > entry.column {
      // Nothing is lost once the entry is put in the gap.
      invariant 0 <= at <= next and is_permutation(entries.with_item_at(at, entry), old entries)

      entries[at] = entries[at - 1]
      at -= 1
    }

    entries[at] = entry
  }
}
