// Why taking the keys from the buckets in turn gives each term once, in order of column.
part of buckets

spec fn key_of(column: u32, number: Int, number_bits: Int) -> Key {
  opaque

  if 0 <= number_bits < 32 and 0 <= number <= vacant {
    (column <<% number_bits) | u32(number)
  } else {
    0
  }
}

spec fn number_of(key: Key, number_bits: Int) -> Int {
  opaque

  if 0 <= number_bits < 32 { Int(key) & ((1 << number_bits) - 1) } else { 0 }
}

spec fn high_bits(column: u32, shift: Int) -> Int {
  opaque

  if 0 <= shift <= 32 { Int(column) >> shift } else { 0 }
}

proof fn key_holds_number(column: u32, number: Int, number_bits: Int) {
  require 0 <= number_bits < 32, 0 <= number < (1 << number_bits) - 1
  claim number_of(key_of(column, number, number_bits), number_bits) == number
  claim key_of(column, number, number_bits) != vacant
}

proof fn keys_order_columns(a: u32, b: u32, i: Int, j: Int, number_bits: Int, shift: Int) {
  require 0 <= number_bits < 32, 0 <= shift <= 32 - number_bits
  require 0 <= i < 1 << number_bits, 0 <= j < 1 << number_bits
  claim if high_bits(a, shift) < high_bits(b, shift) { a < b }
  claim if high_bits(a, shift) == high_bits(b, shift)
      and key_of(a, i, number_bits) < key_of(b, j, number_bits) {
    a <= b
  }

  unfold high_bits(a, shift)
  unfold high_bits(b, shift)
  unfold key_of(a, i, number_bits)
  unfold key_of(b, j, number_bits)
  prove if Int(a) >> shift < Int(b) >> shift { a < b } by bits
  prove if Int(a) >> shift == Int(b) >> shift
      and ((a <<% number_bits) | u32(i)) < ((b <<% number_bits) | u32(j)) {
    a <= b
  } by bits
}

spec fn are_vacant(buckets: [Bucket]) -> Bool {
  every bucket in buckets {
    every key in bucket { key == vacant }
  }
}

spec fn is_sorted(bucket: [Key]) -> Bool {
  every j in 0..bucket.size {
    every i in 0..j { bucket[i] < bucket[j] or bucket[j] == vacant }
  }
}

// A row's keys and columns in the order in which they were made, and how they're hashed.
spec data Keying { keys: List<Key>, columns: List<u32>, number_bits: Int, shift: Int, first: Int }

// The bucket that one of the row's keys belongs in, or -1 for any other key.
spec fn Keying.bucket_of(self, key: Key) -> Int {
  number = number_of(key, @number_bits)
  if 0 <= number < min(@keys.size, @columns.size) and @keys[number] == key {
    high_bits(@columns[number], @shift) - @first
  } else {
    -1
  }
}

// Whether a bucket is sorted, and has only its own keys from among the first `count`.
spec fn Keying.is_bucket(self, bucket: [Key], index: Int, count: Int) -> Bool {
  is_sorted(bucket) and every key in bucket {
    key == vacant or (@bucket_of(key) == index and number_of(key, @number_bits) < count)
  }
}

// Whether the keys come from the buckets before `end`, in order.
spec fn Keying.are_taken(self, keys: [Key], end: Int) -> Bool {
  (every key in keys { 0 <= @bucket_of(key) < end }) and every j in 0..keys.size {
    every i in 0..j {
      @bucket_of(keys[i]) < @bucket_of(keys[j])
        or (@bucket_of(keys[i]) == @bucket_of(keys[j]) and keys[i] < keys[j])
    }
  }
}

spec fn numbers_of(keys: [Key], number_bits: Int) -> [Int] {
  keys.map(key => number_of(key, number_bits))
}

// Whether the numbers name each of the columns once, from the lowest to the highest.
spec fn is_order_of(numbers: [Int], columns: [u32]) -> Bool {
  numbers.size == columns.size and counting.is_shuffle(numbers) and every j in 0..numbers.size {
    every i in 0..j { columns[numbers[i]] <= columns[numbers[j]] }
  }
}

// No key is repeated, so if as many come out as went in, none was lost.
proof fn keys_are_in_order(keying: Keying, taken: [Key]) {
  spec bits = keying.number_bits

  require 0 <= bits < 32, 0 <= keying.shift <= 32 - bits
  require taken.size == keying.keys.size == keying.columns.size, taken.size < 1 << bits
  require every at, key in keying.keys { key == key_of(keying.columns[at], at, bits) }
  require keying.are_taken(taken, 1 << 56)

  claim is_order_of(numbers_of(taken, bits), keying.columns)

  numbers = numbers_of(taken, bits)
  prove every j in 0..numbers.size {
    every i in 0..j { keying.columns[numbers[i]] <= keying.columns[numbers[j]] }
  } by {
    keys_order_columns(
      keying.columns[numbers[i]],
      keying.columns[numbers[j]],
      numbers[i],
      numbers[j],
      bits,
      keying.shift,
    )
  }
}

spec fn terms_in_order(numbers: [Int], columns: [u32], values: [i32]) -> [Entry] {
  opaque

  require is_order_of(numbers, columns), values.size == columns.size
  claim result.size == numbers.size
  claim every at, term in result {
    term.column == columns[numbers[at]] and term.value == values[numbers[at]]
  }

  claim every column: Int {
    value_at(result, column) == total_at(columns, values, numbers.size, column)
  }

  listed = range_list(0, numbers.size).map(at => Entry { column: columns[at], value: values[at] })
  sorted = numbers.map(at => listed[at])
  counting.shuffle_permutes(sorted, listed, numbers)
  sparse.order_is_ignored(listed, sorted)
  prove every column: Int {
    value_at(listed, column) == total_at(columns, values, listed.size, column)
  } by {
    totals_agree(listed, columns, values, listed.size, column)
  }

  sorted
}

proof fn totals_agree(listed: [Entry], columns: [u32], values: [i32], count: Int, column: Int) {
  require 0 <= count <= listed.size,
    listed.size == columns.size == values.size,
    sparse.fits_int(column)
  require every at, term in listed { term.column == columns[at] and term.value == values[at] }
  decreases count
  claim value_at(listed[..count], column) == total_at(columns, values, count, column)

  if count > 0 { totals_agree(listed, columns, values, count - 1, column) }
}
