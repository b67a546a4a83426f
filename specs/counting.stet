// Why a counting sort loses nothing. Only proofs use this.

pub spec fn count_below(keys: [Int], key: Int) -> Int {
  claim 0 <= result <= keys.size

  if keys.size == 0 { return 0 }
  count_below(keys[..keys.size - 1], key) + Int(keys[keys.size - 1] < key)
}

// The number of times that a key is among the first `end`.
pub spec fn count_before(keys: [Int], end: Int, key: Int) -> Int {
  decreases end
  claim result >= 0

  if end <= 0 or end > keys.size { return 0 }
  count_before(keys, end - 1, key) + Int(keys[end - 1] == key)
}

// Where a stable sort puts the item that was at `at`.
pub spec fn place_of(keys: [Int], at: Int) -> Int {
  if 0 <= at < keys.size {
    count_below(keys, keys[at]) + count_before(keys, at, keys[at])
  } else {
    0
  }
}

pub proof fn prefix_counts_alike(keys: [Int], size: Int, end: Int, key: Int) {
  require 0 <= end <= size <= keys.size
  decreases end
  claim count_before(keys[..size], end, key) == count_before(keys, end, key)

  if end > 0 { prefix_counts_alike(keys, size, end - 1, key) }
}

pub proof fn next_key_follows(keys: [Int], key: Int) {
  decreases keys.size
  claim count_below(keys, key + 1) == count_below(keys, key) + count_before(keys, keys.size, key)

  if keys.size > 0 { next_key_follows(keys[..keys.size - 1], key) }
}

pub proof fn count_below_ends(keys: [Int], limit: Int) {
  require every key in keys { 0 <= key < limit }
  decreases keys.size
  claim count_below(keys, 0) == 0 and count_below(keys, limit) == keys.size

  if keys.size > 0 { count_below_ends(keys[..keys.size - 1], limit) }
}

pub proof fn count_below_grows(keys: [Int], low: Int, high: Int) {
  require low <= high
  decreases keys.size
  claim count_below(keys, low) <= count_below(keys, high)

  if keys.size > 0 { count_below_grows(keys[..keys.size - 1], low, high) }
}

pub proof fn first_use_counts_none(keys: [Int], end: Int, key: Int) {
  require 0 <= end <= keys.size, every i in 0..end { keys[i] != key }
  decreases end
  claim count_before(keys, end, key) == 0

  if end > 0 { first_use_counts_none(keys, end - 1, key) }
}

proof fn count_before_grows(keys: [Int], at: Int, end: Int) {
  require 0 <= at < end <= keys.size
  decreases end
  claim count_before(keys, at, keys[at]) < count_before(keys, end, keys[at])

  if at + 1 < end { count_before_grows(keys, at, end - 1) }
}

pub proof fn place_is_with_key(keys: [Int], at: Int) {
  require 0 <= at < keys.size
  claim 0
    <= count_below(keys, keys[at])
    <= place_of(keys, at)
    < count_below(keys, keys[at] + 1)
    <= keys.size
}

pub proof fn places_follow_keys(keys: [Int], i: Int, j: Int) {
  require 0 <= i < keys.size, 0 <= j < keys.size
  claim if keys[i] < keys[j] { place_of(keys, i) < place_of(keys, j) }
}

proof fn places_differ(keys: [Int], i: Int, j: Int) {
  require 0 <= i < j < keys.size
  claim place_of(keys, i) != place_of(keys, j)

  count_before_grows(keys, i, j)
  places_follow_keys(keys, i, j)
}

// Whether a list has each of its own indexes once.
pub spec fn is_shuffle(places: [Int]) -> Bool {
  (every place in places { 0 <= place < places.size }) and every j in 0..places.size {
    every i in 0..j { places[i] != places[j] }
  }
}

// The item that a shuffle puts in a place.
pub spec fn source_of(places: [Int], place: Int) -> Int {
  opaque

  require is_shuffle(places), 0 <= place < places.size
  claim 0 <= result < places.size and places[result] == place

  pigeonhole_in_range(places, each => each, 0, places.size)
  places.find_where(each => each == place) else 0
}

// Where a stable sort puts each item.
pub spec fn places_of(keys: [Int]) -> [Int] {
  opaque

  claim result.size == keys.size and is_shuffle(result)
  claim every at in 0..keys.size { result[at] == place_of(keys, at) }

  prove every at in 0..keys.size { 0 <= place_of(keys, at) < keys.size } by {
    place_is_with_key(keys, at)
  }

  prove every j in 0..keys.size {
    every i in 0..j { place_of(keys, i) != place_of(keys, j) }
  } by {
    places_differ(keys, i, j)
  }

  range_list(0, keys.size).map(at => place_of(keys, at))
}

// Giving each item a place of its own loses none and repeats none.
pub proof fn shuffle_permutes<T: Exact>(items: [T], moved: [T], places: [Int]) {
  require items.size == moved.size == places.size, is_shuffle(places)
  require every at in 0..items.size { identical(moved[places[at]], items[at]) }
  decreases items.size
  claim is_permutation(moved, items)

  if items.size > 0 {
    last = items.size - 1
    gap = places[last]
    closed = places[..last].map(place => if place > gap { place - 1 } else { place })
    shuffle_permutes(items[..last], moved.without(gap), closed)
  }
}

pub proof fn part_permutes<T: Exact>(a: [T], b: [T], start: Int, end: Int) {
  require 0 <= start <= end <= a.size == b.size, is_permutation(a[start..end], b[start..end])
  require identical(a[..start], b[..start]), identical(a[end..], b[end..])
  claim is_permutation(a, b)
}
