import big { Integer }
import ./dense { DenseArray }
import ./hashed { HashTable }

// These are on both sides of a boundary between the words of a bitmap.
type Column = Int where 60 <= it < 68

data Term { scale: Int, column: Column, value: Int }

// The three ways in which a product takes a row through an accumulator.
type Use = add_and_drain | add_and_clear | admit_and_clear(List<Column>)

// Returns the row that an accumulator holds, and leaves it empty.
pub fn drained<A: Accumulator>(edit sums: A) -> List<Entry> {
  var out = List.filled(sums.size(), Entry(0, 0))
  count = sums.drain(edit out)
  out.truncate(count)
  out
}

// Sums the rows in an accumulator and in a Map of big integers, and expects them to agree.
fn follow<A: Accumulator>(edit sums: A, rows: [(Use, List<Term>)]) {
  zero = Integer.from_int(0)
  for (use, terms) in rows {
    var model = Map<Int, Integer>()
    if use is :admit_and_clear(columns) {
      sums.admit(columns.map(column => Entry(column, 1)))
      for column in columns { model[column] = zero }
      for term in terms {
        sums.add_admitted(term.scale, [Entry(term.column, term.value)])
      }
    } else {
      for term in terms { model[term.column] = zero }
      for term in terms { sums.add(term.scale, [Entry(term.column, term.value)]) }
    }

    for term in terms {
      edit sum = model.get(term.column) else continue
      sum = sum.add(Integer.from_int(term.scale).mul_int(term.value))
    }

    expect sums.size() == model.size
    for column in 60..68 {
      expect sums.get(column) == (model.get(column) else zero).to_int()
    }

    listed = sums.list()
    expect listed.map(sum => sum.column).sorted() == model.keys().sorted()
    for sum in listed {
      expect model.get(sum.column) == Integer.from_i128(sum.carries).shl(64).add_int(sum.low)
      expect sum.carries == 0 or sums.has_carries()
    }

    if use is not :add_and_drain {
      sums.clear()
      continue
    }

    var expected = List<Entry>()
    for column in model.keys().sorted() {
      value = (model.get(column) else zero).to_int() else {
        expect drained(edit sums) fails SumTooLarge { column }
        return
      }

      if value != 0 { expected.push(Entry(column, value)) }
    }

    expect drained(edit sums) == expected
  }
}

test "a hash table agrees with a Map of big integers" (rows: List<(Use, List<Term>)>) {
  var table = HashTable()
  table.prepare(8)
  follow(edit table, rows)
}

test "a dense array agrees with a Map of big integers" (rows: List<(Use, List<Term>)>) {
  var array = DenseArray()
  array.prepare(68)
  follow(edit array, rows)
}
