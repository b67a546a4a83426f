import big { Integer }
import ./dense { DenseArray }
import ./hashed { HashTable }

// These are on both sides of a boundary between the dense bitmap's words.
type Column = Int where 60 <= it < 68

type Step = add(Int, Column, Int) | add_to_existing(Int, Column, Int) | clear | drain

// Takes the steps in an accumulator and in a Map of big integers, and expects them to agree.
fn follow<A: Accumulator>(edit sums: A, steps: [Step]) {
  var model = Map<Int, Integer>()
  zero = Integer.from_int(0)
  for step in steps {
    match step {
      :add(scale, column, value) => {
        sums.add(scale, [Entry(column, value)])
        model[column] = (model.get(column) else zero).add(Integer.from_int(scale).mul_int(value))
      }
      :add_to_existing(scale, column, value) => {
        sums.add_to_existing(scale, [Entry(column, value)])
        if edit model.get(column) is some(sum) {
          sum = sum.add(Integer.from_int(scale).mul_int(value))
        }
      }
      :clear => {
        sums.clear()
        model.clear()
      }
      :drain => {
        var out = List.filled(sums.size(), Entry(0, 0)), expected = List<Entry>()
        for column in model.keys().sorted() {
          value = (model.get(column) else zero).to_int() else {
            expect sums.drain(edit out) fails SumTooLarge { column }
            return
          }

          if value != 0 { expected.push(Entry(column, value)) }
        }

        count = sums.drain(edit out)
        expect out[..count] == expected
        model.clear()
      }
    }

    expect sums.size() == model.size
    for column in 60..68 {
      expect sums.get(column) == (model.get(column) else zero).to_int()
    }
  }
}

test "a hash table agrees with a Map of big integers" (steps: List<Step>) {
  var table = HashTable()
  table.prepare(8)
  follow(edit table, steps)
}

test "a dense array agrees with a Map of big integers" (steps: List<Step>) {
  var array = DenseArray()
  array.prepare(68)
  follow(edit array, steps)
}
