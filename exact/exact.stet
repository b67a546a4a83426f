// Sums a row of any product, however wide the matrix is and however large its numbers are.
import ../matrix { Entry, Matrix }
import ../matrix/sink { RowSink }
import ../product { Method, ProductError }
import ../product/choices { Choices }
import ../specs/ordinary { holds_sums, is_kept, kept_sum, lists_sums, sum_at }
import ../specs/sparse { fits_int, value_at }
import ./accumulator { Accumulator, SumTooLarge }
import ./dense { DenseArray }
import ./exact_lookups
import ./hashed { HashTable }
import ./sums { Sum }

// How many rows of the right matrix lie between asking for one and using it.
const prefetch_distance = 6

pub type ExactSums { table: HashTable = HashTable(), array: DenseArray = DenseArray() }

pub fn ExactSums.new() -> ExactSums { ExactSums {} }

pub spec fn ExactSums.is_clear(self) -> Bool { @table.is_clear() and @array.is_clear() }

// What to do with a row that has a term or a partial sum that doesn't fit in an Int.
pub type LargeSums =
  // Add the row if its wanted sums fit in the end, and otherwise fail.
  | check
  // Add nothing, and return all its sums. It's too soon to tell what overflows in a row that will
  // be sifted.
  | list

// Adds a row of the product to the sink, and returns none, unless `large` says otherwise.
pub fn ExactSums.write_row(
  edit self,
  left: Matrix,
  right: Matrix,
  mask: read Matrix?,
  row: Size,
  choose: pure fn(Size, Size) -> Method,
  large: LargeSums,
  edit sink: any RowSink,
) -> List<Sum>? fails ProductError {
  proved require @is_clear() and sink.is_ready()
  claim row < left.rows().size
  claim if succeeds { @is_clear() }
  claim if succeeds {
    if result is some(listed) {
      large == :list
        and lists_sums(listed, left.rows()[row], right.rows(), ordinary.mask_row(mask, row))
    } else {
      sink.has_added_to(old sink)
        and ordinary.is_summed(sink.last_row(), left, right.rows(), mask, row)
    }
  }

  claim if fails problem {
    large == :check
      and problem is :overflow(at, column)
      and at == row
      and ordinary.is_first_overflow(left, right, Choices { mask }, at, column)
  }

  bound = row_bound(left, right, mask, row)
  proof ordinary.sums_are_ordinary(left, right, row)
  if bound == 0 {
    sink.push_empty_row()
    return none
  }

  inputs = RowInputs(left, mask, row, bound)
  if try_searching(inputs, right, edit sink) { return none }
  match choose(bound, right.column_count) {
    :hashed => {
      @table.prepare(bound)
      push_sums(edit sink, edit @table, inputs, right, large)
    }
    :dense => {
      @array.prepare(right.column_count)
      push_sums(edit sink, edit @array, inputs, right, large)
    }
  }
}

// A row can't have more entries than it has terms, or than there are columns that it may use.
inline fn row_bound(left: Matrix, right: Matrix, mask: read Matrix?, row: Size) -> Size {
  claim row < left.rows().size
  claim if result == 0 { ordinary.is_summed([], left, right.rows(), mask, row) }

  scales = left.row(row)
  var term_count = 0
  for at, scale in scales {
    invariant term_count >= 0
    invariant term_count > 0
      or every column: Int { sum_at(scales[..at], right.rows(), column) == 0 }

    proof ordinary.sum_of_prefix(scales, at, right.rows())
    term_count += right.row(scale.column).size
  }

  min(term_count, if mask is some(wanted) { wanted.row(row).size } else { right.column_count })
}

// What's known about a row of the product before it's summed.
type RowInputs {
  row: Size,
  scales: [Entry],    // The left matrix's row.
  upcoming: [Entry],  // That row and the ones below it.
  wanted: [Entry]?,   // The mask's row.
  bound: Size,        // The row has at most this many entries.
}

inline fn RowInputs.new(left: Matrix, mask: read Matrix?, row: Size, bound: Size) -> RowInputs {
  wanted: [Entry]? = if mask is some(marks) { marks.row(row) } else { none }
  RowInputs { row, scales: left.row(row), upcoming: left.entries_from(row), wanted, bound }
}

spec fn RowInputs.is_valid(self) -> Bool {
  @wanted is not some(marks) or (sparse.is_tidy(marks) and every mark in marks { mark.column >= 0 })
}

// Adds a masked row without an accumulator, if that suits it, or else returns false.
inline fn try_searching(inputs: RowInputs, right: Matrix, edit sink: any RowSink) -> Bool {
  proved require sink.is_ready() and inputs.is_valid()
  claim if result {
    sink.has_added_to(old sink)
      and holds_sums(sink.last_row(), inputs.scales, right.rows(), inputs.wanted)
  } else {
    sink.has_same_rows(old sink)
  }

  inputs.wanted is some(wanted)
    and exact_lookups.suits(inputs.scales, right, wanted)
    and sink.try_write_row(
      wanted.size,
      (edit out) => exact_lookups.sum(inputs.scales, right, wanted, edit out),
    )
}

// Sums a row in an accumulator, and ends as write_row does. The sink grows between the inner loops
// and never inside one.
inline fn push_sums<A: Accumulator>(
  edit sink: any RowSink,
  edit sums: A,
  inputs: RowInputs,
  right: Matrix,
  large: LargeSums,
) -> List<Sum>? {
  proved require sink.is_ready() and inputs.is_valid()
  proved require sums.is_valid() and every column: Int { sums.sum(column) == 0 }
  claim if succeeds { sums.is_clear() }
  claim if succeeds {
    if result is some(listed) {
      large == :list and lists_sums(listed, inputs.scales, right.rows(), inputs.wanted)
    } else {
      sink.has_added_to(old sink)
        and holds_sums(sink.last_row(), inputs.scales, right.rows(), inputs.wanted)
    }
  }

  claim if fails problem {
    large == :check
      and problem is :overflow(row, column)
      and row == inputs.row
      and not fits_int(kept_sum(inputs.scales, right.rows(), inputs.wanted, column))
      and every earlier in 0..column {
        fits_int(kept_sum(inputs.scales, right.rows(), inputs.wanted, earlier))
      }
  }

  gather(edit sums, inputs, right)
  if large == :list and sums.has_carries() {
    listed = sums.list()
    sums.clear()
    return listed
  }

  sink.write_row(sums.size(), (edit out) => drain(edit sums, inputs, edit out)) catch too_large {
    fail ProductError.overflow(inputs.row, too_large.column)
  }

  none
}

// Sums a row's terms. The accumulator is given the mask's columns or the terms', whichever are
// fewer, so it never holds more than the row's bound.
fn gather<A: Accumulator>(edit sums: A, inputs: RowInputs, right: Matrix) {
  proved require inputs.is_valid()
    and sums.is_valid()
    and every column: Int { sums.sum(column) == 0 }
  claim sums.is_valid()
  claim every column: Int {
    if is_kept(inputs.wanted, column) {
      sums.sum(column) == sum_at(inputs.scales, right.rows(), column)
    }
  }

  claim never allocates

  if inputs.wanted is some(wanted) and wanted.size == inputs.bound {
    sums.admit(wanted)
    for at, scale in inputs.scales {
      invariant every column: Int {
        if value_at(wanted, column) != 0 {
          sums.is_admitted(column)
            and sums.sum(column) == sum_at(inputs.scales[..at], right.rows(), column)
        }
      }

      proof ordinary.sum_of_prefix(inputs.scales, at, right.rows())
      read_ahead(inputs, right, at)
      add_wanted(edit sums, scale.value, right.row(scale.column), wanted)
    }
  } else {
    for at, scale in inputs.scales {
      invariant every column: Int {
        sums.sum(column) == sum_at(inputs.scales[..at], right.rows(), column)
      }

      read_ahead(inputs, right, at)
      sums.add(scale.value, right.row(scale.column))
    }
  }
}

// Adds a scaled row's terms in the wanted columns. A long row is searched for just those, or else
// every row of the product that uses a hub's row would pay for all of it.
inline fn add_wanted<A: Accumulator>(edit sums: A, scale: Int, entries: [Entry], wanted: [Entry]) {
  proved require sums.is_valid() and sparse.is_ascending(entries) and sparse.is_ascending(wanted)
  proved require every entry in entries { entry.column >= 0 }
  proved require every mark in wanted { mark.column >= 0 and sums.is_admitted(mark.column) }
  claim sums.is_valid()
  claim every mark in wanted {
    sums.is_admitted(mark.column)
      and sums.sum(mark.column)
        == (old sums).sum(mark.column) + scale * value_at(entries, mark.column)
  }

  if not exact_lookups.is_long(entries, wanted) {
    sums.add_admitted(scale, entries)
    return
  }

  var first = 0
  while first < wanted.size {
    marks = wanted[first..min(first + exact_lookups.searches_at_once, wanted.size)]
    values = exact_lookups.values_in(entries, marks)
    for k, mark in marks {
      invariant has_added(sums, old sums, scale, entries, wanted, first + k)

      if values[k] != 0 { sums.add_admitted(scale, [Entry(mark.column, values[k])]) }
    }

    first += marks.size
  }
}

// Whether a scaled row's terms have been added in just the first `done` of the wanted columns.
spec fn has_added<A: Accumulator>(
  sums: A,
  before: A,
  scale: Int,
  entries: [Entry],
  wanted: [Entry],
  done: Int,
) -> Bool {
  sums.is_valid() and every at, mark in wanted {
    sums.is_admitted(mark.column)
      and sums.sum(mark.column)
        == before.sum(mark.column)
          + if at < done { scale * value_at(entries, mark.column) } else { 0 }
  }
}

// The right matrix's rows are scattered through memory, so this asks for later ones ahead of time,
// even if those belong to the next rows of the product.
inline fn read_ahead(inputs: RowInputs, right: Matrix, at: Size) {
  if at + 2 * prefetch_distance < inputs.upcoming.size {
    right.prefetch_start(inputs.upcoming[at + 2 * prefetch_distance].column)
    right.prefetch_row(inputs.upcoming[at + prefetch_distance].column)
  }
}

// Moves the wanted sums that aren't zero to the front of `out`, and returns how many there are.
fn drain<A: Accumulator>(edit sums: A, inputs: RowInputs, edit out: [Entry]) -> Size
    fails SumTooLarge {
  proved require sums.is_valid() and inputs.is_valid()
  claim if succeeds {
    sums.is_clear() and result <= out.size and sparse.is_tidy(out[..result]) and every column: Int {
      value_at(out[..result], column)
        == if is_kept(inputs.wanted, column) { (old sums).sum(column) } else { 0 }
    }
  }

  claim if fails SumTooLarge { column } {
    is_kept(inputs.wanted, column)
      and not fits_int((old sums).sum(column))
      and every earlier in 0..column {
        if is_kept(inputs.wanted, earlier) { fits_int((old sums).sum(earlier)) }
      }
  }

  claim never allocates

  wanted = inputs.wanted else return sums.drain(edit out)

  // The mask is in order, so there's nothing to sort.
  var count = 0
  proof sparse.values_are_stored(wanted)
  for at, entry in wanted {
    invariant 0 <= count <= min(at, out.size) and sparse.is_tidy(out[..count])
    invariant every kept in out[..count] { kept.column <= wanted[at - 1].column }
    invariant every column: Int {
      value_at(out[..count], column)
        == if value_at(wanted[..at], column) != 0 { sums.sum(column) } else { 0 }
    }

    proof sparse.value_of_prefix(wanted, at)

    value = sums.get(entry.column) else fail SumTooLarge { column: entry.column }
    if value != 0 {
      out[count] = Entry { column: entry.column, value }
      proof sparse.value_of_prefix(out, count)
      count += 1
    }
  }

  sums.clear()
  count
}
