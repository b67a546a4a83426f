// Sorts a row's entries by column, without allocating. No two of them may have the same column.
//
// A comparison sort mispredicts about every other branch, and would take longer than summing the
// row did. These sorts work out where each entry goes instead.
import sorted
import ./matrix { Entry }

// Up to this many entries are sorted by rank, and more by bucket.
const max_ranked = 32

// A bucket with more entries than this is sorted by itself, since insertion would be too slow.
const max_inserted = 8

// Writes the entries to `out` in order. It leaves `entries` and `counts` in no particular state.
pub fn sort_into(edit entries: [Entry], edit out: [Entry], edit counts: [Int]) {
  require out.size == entries.size, counts.size >= 2 * entries.size

  if entries.size <= max_ranked {
    sort_short(entries, edit out)
  } else {
    sort_by_bucket(edit entries, edit out, edit counts[..2 * entries.size])
  }
}

simd fn sort_short(entries: [Entry], edit out: [Entry]) {
  require out.size == entries.size <= max_ranked

  if entries.size <= 16 {
    sort_by_rank<16>(entries, edit out)
  } else {
    sort_by_rank<max_ranked>(entries, edit out)
  }
}

// An entry's place is the number of columns below its own, and vectors count for all at once.
inline fn sort_by_rank<lanes>(entries: [Entry], edit out: [Entry]) {
  require out.size == entries.size <= lanes

  var columns = [0; lanes], ranks = [0; lanes]
  for at, entry in entries { columns[at] = entry.column }
  for entry in entries {
    for lane in 0..lanes { ranks[lane] += Int(entry.column < columns[lane]) }
  }

  for at, entry in entries { out[ranks[at]] = entry }
}

// Deals the entries into buckets that each cover an equal range of columns. If the columns are
// spread out, few share a bucket, and little is left to do.
fn sort_by_bucket(edit entries: [Entry], edit out: [Entry], edit counts: [Int]) {
  require out.size == entries.size > max_ranked, counts.size == 2 * entries.size

  var lowest = entries[0].column, highest = lowest
  for entry in entries {
    (lowest, highest) = (min(lowest, entry.column), max(highest, entry.column))
  }

  shift = ((highest - lowest) / counts.size).bit_width()

  edit buckets = counts[..((highest - lowest) >> shift) + 1]
  buckets.fill(0)
  for entry in entries { buckets[(entry.column - lowest) >> shift] += 1 }

  // Each bucket's count turns into its start, and then, as it's filled, into its end.
  var total = 0, fullest = 0
  for edit bucket in buckets {
    fullest = max(fullest, bucket)
    total += replace(edit bucket, total)
  }

  for entry in entries {
    edit next = buckets[(entry.column - lowest) >> shift]
    out[next] = entry
    next += 1
  }

  if fullest > max_inserted { sort_crowded_buckets(edit out, buckets, edit entries) }
  sort_by_insertion(edit out)
}

fn sort_crowded_buckets(edit entries: [Entry], ends: [Int], edit scratch: [Entry]) {
  var start = 0
  for end in ends {
    edit bucket = entries[start..end]
    if bucket.size > max_ranked {
      sorted.sort_unstable(edit bucket, (a, b) => a.column < b.column)
    } else if bucket.size > max_inserted {
      scratch[..bucket.size].copy_from(bucket)
      sort_short(scratch[..bucket.size], edit bucket)
    }

    start = end
  }
}

fn sort_by_insertion(edit entries: [Entry]) {
  for next in 1..entries.size {
    entry = entries[next]
    if entries[next - 1].column < entry.column { continue }

    var at = next
    while at > 0 and entries[at - 1].column > entry.column {
      entries[at] = entries[at - 1]
      at -= 1
    }

    entries[at] = entry
  }
}
