// Gathers a row's terms in a hash table that keeps them in order, so the row needs no sorting.
//
// A column's hash is its high bits, and each slot is a bucket of 16 sorted keys that fills one
// vector. Adding a key takes four instructions and no branch. Columns that are crowded together
// overfill a bucket, and such a row is left to hashed.stet.
import masks
import ./matrix { Entry, output_lead }
import ./packed { Outline, Packed, lanes }

// A key has a term's number in its low bits, and above those as much of its column as fits. That's
// enough to order it, since the columns in one bucket have the same high bits.
type Key = u32
type Bucket = [Key; lanes]

const vacant = Key.max_value()

// If columns are spread evenly, this overfills one bucket in 6,000 at worst.
const max_mean_load = 6

pub type BucketTable {
  // These only grow. A row uses just the first few, so a short row stays in the cache.
  buckets: List<Bucket> = [],

  // The row's terms, in the order in which they were made.
  columns: List<u32> = [],
  values: List<i32> = [],
  keys: List<Key> = [],
}

pub fn BucketTable.new() -> BucketTable { BucketTable {} }

inline fn max_buckets_for(term_count: Size) -> Size { 2 * term_count.ceil_div(max_mean_load) }

// Makes room for a row. Nothing else allocates.
pub inline fn BucketTable.prepare(edit self, term_count: Size) {
  if @keys.size < term_count + lanes {
    @buckets.grow_to(max_buckets_for(term_count) + 1, [vacant; lanes])
    @columns.grow_to(term_count + lanes, 0)
    @values.grow_to(term_count + lanes, 0)
    @keys.grow_to(term_count + lanes, 0)
  }
}

// Sums the scaled rows into `out`, which has room for each term, and returns the number of entries.
// It returns none if the row doesn't suit this table. Either way, the table is left empty.
pub simd fn BucketTable.sum(
  edit self,
  scales: [Entry],
  right: Packed,
  outline: Outline,
  edit out: [Entry],
) -> Size? {
  require out.size == outline.term_count > 0
  claim never allocates

  shift = ((outline.span - 1) / max_buckets_for(out.size)).bit_width()
  number_bits = min(32 - shift, 31)
  if out.size >= 1 << number_bits { return none }
  @list_terms(scales, right, number_bits)

  first = outline.lowest >> shift
  edit buckets = @buckets[..((outline.lowest + outline.span - 1) >> shift) - first + 1]
  columns = @columns[..out.size]
  for at, key in @keys[..out.size] {
    out.prefetch(at + output_lead)
    insert(edit buckets[(Int(columns[at]) >> shift) - first], key)
  }

  if take_keys(edit buckets, edit @keys) < out.size { return none }
  add_up(@keys[..out.size], number_bits, columns, @values[..out.size], edit out)
}

// Each block is written whole, and the next one overwrites the lanes that weren't real.
inline fn BucketTable.list_terms(edit self, scales: [Entry], right: Packed, number_bits: Int) {
  require 0 <= number_bits < 32

  var count = 0
  right.each_block(scales, reads_ahead: false, visit: block => {
    edit columns = @columns[count..count + lanes]
    for k in 0..lanes { columns[k] = block.columns[k] }
    edit values = @values[count..count + lanes]
    for k in 0..lanes { values[k] = block.values[k] }
    edit keys = @keys[count..count + lanes]
    number = u32(i32(count))
    for k in 0..lanes {
      keys[k] = (block.columns[k] <<% number_bits) | (number + u32(k))
    }

    count += block.size
  })
}

// Moves the larger keys up a lane. If the bucket is full, the largest is lost.
inline fn insert(edit bucket: Bucket, key: Key) {
  held = bucket
  var below = [Key(0); lanes], merged = [Key(0); lanes]
  for k in 0..lanes {
    below[k] = if k == 0 { 0 } else { held[(k + lanes - 1) % lanes] }
  }

  for k in 0..lanes { merged[k] = min(held[k], max(below[k], key)) }
  bucket = merged
}

// Moves all the keys to the front of `keys`, in order, and returns how many there are.
inline fn take_keys(edit buckets: [Bucket], edit keys: [Key]) -> Size {
  var count = 0
  for edit bucket in buckets {
    held = bucket
    size = masks.bitmask_x16(k => held[k] != vacant).count_ones()
    if size == 0 { continue }
    edit to = keys[count..count + lanes]
    for k in 0..lanes { to[k] = held[k] }
    count += size
    bucket = [vacant; lanes]
  }

  count
}

// Writes the sum of each run of terms that share a column, unless it's zero.
fn add_up(keys: [Key], number_bits: Int, columns: [u32], values: [i32], edit out: [Entry]) -> Size {
  require 0 <= number_bits < 32, columns.size == values.size, keys.size == out.size

  var count = 0, last_column = -1
  for key in keys {
    number = Int(key) & ((1 << number_bits) - 1)
    column = Int(columns[number])
    if column != last_column {
      out[count] = Entry { column, value: values[number] }
      count += 1
      last_column = column
    } else {
      out[count - 1].value += values[number]
      if out[count - 1].value == 0 { (count, last_column) = (count - 1, -1) }
    }
  }

  count
}
