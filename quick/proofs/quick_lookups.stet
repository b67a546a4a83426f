// Why sorting the lookups loses none, and puts each with its own row.
part of quick_lookups

spec fn rows_of(all: [Use]) -> [Int] { all.map(use => use.scale.column) }

spec fn is_lookup_for(lookup: Lookup, use: Use) -> Bool {
  lookup.start == use.start and lookup.end == use.end and lookup.factor == use.scale.value
}

// The lookups in order of row.
spec fn in_order(all: [Use]) -> [Use] {
  opaque

  claim result.size == all.size and is_permutation(result, all)
  claim every at, use in result {
    use == all[counting.source_of(counting.places_of(rows_of(all)), at)]
  }

  places = counting.places_of(rows_of(all))
  moved = range_list(0, all.size).map(at => all[counting.source_of(places, at)])
  prove every at in 0..all.size { counting.source_of(places, places[at]) == at }
  counting.shuffle_permutes(all, moved, places)
  moved
}

proof fn row_follows_place(all: [Use], row: Int, at: Int) {
  require count_below(rows_of(all), row) <= at < count_below(rows_of(all), row + 1)
  claim in_order(all)[at].scale.column == row

  keys = rows_of(all)
  source = counting.source_of(counting.places_of(keys), at)
  counting.place_is_with_key(keys, source)
  if keys[source] < row { counting.count_below_grows(keys, keys[source] + 1, row) }
}
