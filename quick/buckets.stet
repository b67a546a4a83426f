// Gathers a row's terms in a hash table that keeps them in order, so the row needs no sorting.
//
// A column's hash is its high bits, and each slot is a bucket of 16 sorted keys that fills one
// vector. Adding a key takes four instructions and no branch. Columns that are crowded together
// overfill a bucket, and such a row is left to hashed.stet.
part proofs/buckets

import masks
import ../basics/prefetching { output_lead }
import ../matrix { Entry }
import ../specs/counting
import ../specs/ordinary { holds_sums, sum_at }
import ../specs/sparse { value_at }
import ../specs/terms { Terms, total_at }
import ./packed { Block, Outline, Packed, lanes }

// A key has a term's number in its low bits, and above those as much of its column as fits. That's
// enough to order it, since the columns in one bucket have the same high bits.
type Key = u32
type Bucket = [Key; lanes]

const vacant = Key.max_value()

// If columns are spread evenly, this overfills one bucket in 6,000 at worst.
const max_mean_load = 6

pub type BucketTable {
  // These only grow. A row uses just the first few, so a short row stays in the cache.
  buckets: List<Bucket> = [],

  // The row's terms, in the order in which they were made.
  columns: List<u32> = [],
  values: List<i32> = [],
  keys: List<Key> = [],
}

pub fn BucketTable.new() -> BucketTable { BucketTable {} }

pub spec fn BucketTable.is_clear(self) -> Bool { are_vacant(@buckets) }

inline fn max_buckets_for(term_count: Size) -> Size { 2 * term_count.ceil_div(max_mean_load) }

// Makes room for a row. Nothing else allocates.
pub inline fn BucketTable.prepare(edit self, term_count: Size) {
  claim if (old self).is_clear() { @is_clear() }

  if @keys.size < term_count + lanes {
    @buckets.grow_to(max_buckets_for(term_count) + 1, [vacant; lanes])
    @columns.grow_to(term_count + lanes, 0)
    @values.grow_to(term_count + lanes, 0)
    @keys.grow_to(term_count + lanes, 0)
  }
}

// Sums the scaled rows into `out`, which has room for each term, and returns the number of entries.
// It returns none if the row doesn't suit this table. Either way, the table is left empty.
pub simd fn BucketTable.sum(
  edit self,
  scales: [Entry],
  right: Packed,
  outline: Outline,
  edit out: [Entry],
) -> Size? {
  require out.size == outline.term_count > 0
  proved require @is_clear() and right.holds_all(scales) and right.fits_32_bits(scales)
  proved require every scale in scales { scale.value != 0 }
  claim @is_clear()
  claim if result is some(count) {
    count <= out.size and holds_sums(out[..count], scales, right.rows, none)
  }

  claim never allocates

  shift = ((outline.span - 1) / max_buckets_for(out.size)).bit_width()
  number_bits = min(32 - shift, 31)
  if out.size >= 1 << number_bits { return none }
  listed_count = @list_terms(scales, right, number_bits)
  if listed_count != out.size { panic("an outline counts each of its row's terms") }

  first = outline.lowest >> shift
  bucket_count = ((outline.lowest + outline.span - 1) >> shift) - first + 1
  edit buckets = @buckets[..bucket_count]
  columns = @columns[..out.size]
  keying: ProofOnly<Keying> =
    proof_only(Keying { keys: @keys[..out.size], columns, number_bits, shift, first })
  prove every at in 0..out.size {
    keying.bucket_of(@keys[at]) == high_bits(columns[at], shift) - first
      and number_of(@keys[at], number_bits) == at
  } by {
    key_holds_number(columns[at], at, number_bits)
  }

  for at, key in @keys[..out.size] {
    invariant every index, bucket in buckets { keying.is_bucket(bucket, index, at) }

    out.prefetch(at + output_lead)
    index = (Int(columns[at]) >> shift) - first
    prove keying.bucket_of(key) == index and key != vacant

    insert(edit buckets[index], key)
  }

  taken_count = take_keys(edit buckets, edit @keys, keying)
  prove @buckets[bucket_count..] == (old @buckets)[bucket_count..]
  if taken_count < out.size { return none }
  proof keys_are_in_order(keying, @keys[..out.size])

  add_up(@keys[..out.size], number_bits, columns, @values[..out.size], edit out)
}

inline fn BucketTable.list_terms(
  edit self,
  scales: [Entry],
  right: Packed,
  number_bits: Int,
) -> Size {
  require 0 <= number_bits < 32
  proved require right.holds_all(scales)
  proved require every scale in scales { scale.value != 0 }
  claim @has_terms(result, number_bits)
  claim every column: Int {
    total_at(@columns, @values, result, column) == sum_at(scales, right.rows, column)
  }

  var count = 0
  for index in 0..scales.size {
    invariant every column: Int {
      total_at(@columns, @values, count, column) == sum_at(scales[..index], right.rows, column)
    }

    run = right.run(scales, index, reads_ahead: false)
    var at = run.start
    while at < run.end {
      invariant every column: Int {
        total_at(@columns, @values, count, column)
          == sum_at(scales[..index], right.rows, column)
            + right.total_to(run, min(at, run.end), column)
      }

      block = right.block(run, at, reads_ahead: false)
      @put_block(count, block, number_bits)
      count += block.size
      at += lanes
    }
  }

  count
}

spec fn BucketTable.has_terms(self, count: Int, number_bits: Int) -> Bool {
  0 <= count <= min(@keys.size, min(@columns.size, @values.size)) and every at in 0..count {
    @keys[at] == key_of(@columns[at], at, number_bits) and @values[at] != 0
  }
}

// Each block is written whole, and the next one overwrites the lanes that weren't real.
inline fn BucketTable.put_block(edit self, count: Int, block: Block, number_bits: Int) {
  require 0 <= number_bits < 32
  proved require @has_terms(count, number_bits)
  proved require every k in 0..block.size { block.values[k] != 0 }
  claim @has_terms(count + block.size, number_bits)
  claim every column: Int {
    total_at(@columns, @values, count + block.size, column)
      == total_at(old @columns, old @values, count, column)
        + total_at(block.columns, block.values, block.size, column)
  } by {
    terms.appending_adds(
      Terms { columns: @columns, values: @values, count: count + block.size },
      Terms { columns: old @columns, values: old @values, count },
      Terms { columns: block.columns, values: block.values, count: block.size },
      0,
      column,
    )
  }

  edit columns = @columns[count..count + lanes]
  for k in 0..lanes { columns[k] = block.columns[k] }
  edit values = @values[count..count + lanes]
  for k in 0..lanes { values[k] = block.values[k] }
  edit keys = @keys[count..count + lanes]
  number = u32(i32(count))
  for k in 0..lanes {
    keys[k] = (block.columns[k] <<% number_bits) | (number + u32(k))
  }
}

// Moves the larger keys up a lane. If the bucket is full, the largest is lost.
inline fn insert(edit bucket: Bucket, key: Key) {
  proved require is_sorted(bucket) and every each in bucket { each != key }
  claim is_sorted(bucket)
  claim every k in 0..lanes {
    bucket[k] == key or bucket[k] == (old bucket)[k] or (k > 0 and bucket[k] == (old bucket)[k - 1])
  }

  held = bucket
  var below = [Key(0); lanes], merged = [Key(0); lanes]
  for k in 0..lanes {
    below[k] = if k == 0 { 0 } else { held[(k + lanes - 1) % lanes] }
  }

  for k in 0..lanes { merged[k] = min(held[k], max(below[k], key)) }

  bucket = merged
}

inline fn key_count(bucket: Bucket) -> Int {
  proved require is_sorted(bucket)
  claim 0 <= result <= lanes and every k in 0..lanes { (bucket[k] != vacant) == (k < result) }

  mask = masks.bitmask_x16(k => bucket[k] != vacant)
  mask.count_ones()
}

// Moves all the keys to the front of `keys`, in order, and returns how many there are.
inline fn take_keys(edit buckets: [Bucket], edit keys: [Key], keying: ProofOnly<Keying>) -> Size {
  proved require every index, bucket in buckets {
    keying.is_bucket(bucket, index, keying.keys.size)
  }

  claim are_vacant(buckets)
    and result <= keys.size
    and keying.are_taken(keys[..result], buckets.size)

  var count = 0
  for index, edit bucket in buckets {
    invariant are_vacant(buckets[..index])
      and every i in index..buckets.size { buckets[i] == (old buckets)[i] }

    held = bucket
    size = key_count(held)
    if size == 0 { continue }
    edit to = keys[count..count + lanes]
    for k in 0..lanes { to[k] = held[k] }
    count += size
    bucket = [vacant; lanes]
  }

  count
}

// Writes the sum of each run of terms that share a column, unless it's zero.
fn add_up(keys: [Key], number_bits: Int, columns: [u32], values: [i32], edit out: [Entry]) -> Size {
  spec numbers = numbers_of(keys, number_bits)

  require 0 <= number_bits < 32, columns.size == values.size, keys.size == out.size
  proved require is_order_of(numbers, columns) and every value in values { value != 0 }
  claim result <= out.size and sparse.is_tidy(out[..result])
  claim every column: Int {
    value_at(out[..result], column) == total_at(columns, values, keys.size, column)
  }

  spec sorted = terms_in_order(numbers, columns, values)
  var count = 0, last_column = -1
  for at, key in keys {
    invariant 0 <= count <= at and sparse.is_tidy(out[..count])
    invariant last_column == -1
      or (count > 0 and out[count - 1].column == last_column == sorted[at - 1].column)
    invariant every kept in out[..count] {
      kept.column < sorted[at - 1].column or kept.column == last_column >= 0
    }

    invariant sparse.is_same_row(out[..count], sorted[..at])

    spec before = out
    number = Int(key) & ((1 << number_bits) - 1)
    column = Int(columns[number])
    prove number == numbers[at]
    proof sparse.value_of_prefix(sorted, at)
    if column != last_column {
      out[count] = Entry { column, value: values[number] }
      proof sparse.value_of_prefix(out, count)
      count += 1
      last_column = column
    } else {
      out[count - 1].value += values[number]
      proof sparse.value_of_prefix(before, count - 1)
      proof sparse.value_of_prefix(out, count - 1)
      if out[count - 1].value == 0 { (count, last_column) = (count - 1, -1) }
    }
  }

  count
}
