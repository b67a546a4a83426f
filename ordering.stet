// Sorts a row's entries by column, which mustn't be negative.
//
// A comparison sort mispredicts about every other branch, and would take longer than summing the
// row did. These sorts work out where each entry goes instead.
import sorted
import ./matrix { Entry }

// Up to this many entries are sorted by rank, and more by bucket.
const max_ranked = 32

// A bucket with more entries than this is sorted by itself, since insertion would be too slow.
const max_inserted = 8

// Writes the entries to `out` in order.
pub fn sort_into(entries: [Entry], edit out: [Entry]) {
  require out.size == entries.size

  var counts = List.filled(if entries.size <= max_ranked { 0 } else { 2 * entries.size }, 0)
  sort_with_scratch(entries, edit out, edit counts)
}

// Does the same without allocating. A long row needs two counts for each entry.
pub fn sort_with_scratch(entries: [Entry], edit out: [Entry], edit counts: [Int]) {
  require out.size == entries.size, entries.size <= max_ranked or counts.size >= 2 * entries.size

  if entries.is_sorted_by(entry => entry.column) {
    out.copy_from(entries)
  } else if entries.size <= 3 {
    out.copy_from(entries)
    sort_by_insertion(edit out)
  } else if entries.size <= max_ranked {
    sort_short(entries, edit out)
  } else {
    sort_by_bucket(entries, edit out, edit counts[..2 * entries.size])
  }
}

simd fn sort_short(entries: [Entry], edit out: [Entry]) {
  require out.size == entries.size <= max_ranked

  if entries.size <= 16 {
    sort_by_rank<16>(entries, edit out)
  } else {
    sort_by_rank<max_ranked>(entries, edit out)
  }
}

// An entry's place is the number of keys below its own, and vectors count for all at once. A key
// includes the entry's position, so that a repeated column still gets a place of its own.
inline fn sort_by_rank<lanes>(entries: [Entry], edit out: [Entry]) {
  require out.size == entries.size <= lanes

  var keys = [0; lanes], ranks = [0; lanes]
  for at, entry in entries { keys[at] = entry.column * max_ranked + at }
  for at in 0..entries.size {
    key = keys[at]
    for lane in 0..lanes { ranks[lane] += Int(key < keys[lane]) }
  }

  for at, entry in entries { out[ranks[at]] = entry }
}

// Deals the entries into buckets that each cover an equal range of columns. If the columns are
// spread out, few share a bucket, and little is left to do.
fn sort_by_bucket(entries: [Entry], edit out: [Entry], edit counts: [Int]) {
  require out.size == entries.size > max_ranked, counts.size == 2 * entries.size

  var lowest = entries[0].column, highest = lowest
  for entry in entries {
    (lowest, highest) = (min(lowest, entry.column), max(highest, entry.column))
  }

  shift = ((highest - lowest) / counts.size).bit_width()

  edit buckets = counts[..((highest - lowest) >> shift) + 1]
  buckets.fill(0)
  for entry in entries { buckets[(entry.column - lowest) >> shift] += 1 }

  // Each bucket's count turns into its start, and then, as it's filled, into its end.
  var total = 0, fullest = 0
  for edit bucket in buckets {
    fullest = max(fullest, bucket)
    total += replace(edit bucket, total)
  }

  for entry in entries {
    edit next = buckets[(entry.column - lowest) >> shift]
    out[next] = entry
    next += 1
  }

  if fullest > max_inserted { sort_crowded_buckets(edit out, buckets) }
  sort_by_insertion(edit out)
}

fn sort_crowded_buckets(edit entries: [Entry], ends: [Int]) {
  var start = 0, scratch = [Entry(0, 0); max_ranked]
  for end in ends {
    edit bucket = entries[start..end]
    if bucket.size > max_ranked {
      sorted.sort_unstable(edit bucket, (a, b) => a.column < b.column)
    } else if bucket.size > max_inserted {
      scratch[..bucket.size].copy_from(bucket)
      sort_short(scratch[..bucket.size], edit bucket)
    }

    start = end
  }
}

fn sort_by_insertion(edit entries: [Entry]) {
  for next in 1..entries.size {
    entry = entries[next]
    if entries[next - 1].column < entry.column { continue }

    var at = next
    while at > 0 and entries[at - 1].column > entry.column {
      entries[at] = entries[at - 1]
      at -= 1
    }

    entries[at] = entry
  }
}
