// Ordinary multiplication in big integers, and the matrices and helpers that tests share.
import big { Integer }
import random
import ../matrix { Entry, Matrix }
import ../product { Method, ProductError }
import ../product/choices { Choices }

pub type Outcome = product(Matrix) | refused(ProductError)

pub fn outcome_of(multiply: fn() -> Matrix fails ProductError) -> Outcome {
  Outcome.product(multiply()) catch problem { Outcome.refused(problem) }
}

// Returns the text of the failure that a call ends with.
pub fn message_of<E: Shown>(attempt: fn() fails E) -> Text {
  attempt() catch problem { return "{problem}" }
  "no failure"
}

// Builds a matrix from rows that are written out in full. If there may be none, give the width.
pub fn grid(rows: [List<Int>], width: Size? = none) -> Matrix {
  entries = rows.map(row => List.filled_by(row.size, column => Entry(column, row[column])))
  Matrix.from_rows(width else rows[0].size, entries)
}

// Works out each entry by itself, as a row times a column. It skips only the columns that are all
// zero in the right matrix, so that it can be used on very wide ones.
pub fn ordinary_product(left: Matrix, right: Matrix, choices: Choices) -> Outcome {
  columns = used_columns(right)
  var rows = List<List<Entry>>()
  for row in 0..left.row_count() {
    var candidates = List<(Int, Integer)>()
    for column in columns {
      if choices.mask is some(wanted) and wanted.get(row, column) == 0 { continue }
      if choices.exclusion is some(excluded) and excluded.get(row, column) != 0 { continue }
      if choices.no_diagonal and row == column { continue }
      var sum = Integer.from_int(0)
      for k in 0..left.column_count {
        sum = sum.add(Integer.from_int(left.get(row, k)).mul_int(right.get(k, column)))
      }

      if choices.floor is some(floor) and sum.compare(Integer.from_int(floor)) < 0 { continue }
      if not sum.is_zero() { candidates.push((column, sum)) }
    }

    var entries = List<Entry>()
    for at, (column, sum) in candidates {
      better_count = candidates[..at].count(((_, earlier)) => earlier.compare(sum) >= 0)
        + candidates[at + 1..].count(((_, later)) => later.compare(sum) > 0)
      if choices.limit is some(limit) and better_count >= limit { continue }
      value = sum.to_int() else return :refused(:overflow(row, column))
      entries.push(Entry(column, value))
    }

    rows.push(entries)
  }

  :product(Matrix.from_rows(right.column_count, rows) catch e { panic("{e}") })
}

// Signs often cancel. Edges are at the limits of the narrow types that small numbers are kept in.
// Extremes often overflow, and sometimes come back into range.
pub type Values = signs | small | edges | extremes

pub fn random_value(edit rng: random.Rng, values: Values) -> Int {
  sign = 2 * rng.below(2) - 1
  match values {
    :signs => sign
    :small => sign * (1 + rng.below(1000))
    :edges => sign * ((1 << [3, 11, 14, 15, 15, 15, 31][rng.below(7)]) - rng.below(2))
    :extremes => [sign, sign, sign << 62, sign * Int.max_value(), Int.min_value()][rng.below(5)]
  }
}

// Returns a matrix whose rows range from empty to having every one of `columns`.
pub fn random_matrix(
  edit rng: random.Rng,
  height: Size,
  width: Size,
  columns: [Int],
  values: Values,
) -> Matrix {
  var matrix = Matrix(width)
  for _ in 0..height {
    eighths = [0, 1, 2, 4, 8][rng.below(5)]
    var entries = List<Entry>()
    for column in columns {
      if rng.below(8) < eighths { entries.push(Entry(column, random_value(edit rng, values))) }
    }

    matrix.push_row(entries) catch e { panic("{e}") }
  }

  matrix
}

// Returns at most `count` different columns, among which the first and the last are likely.
pub fn random_columns(edit rng: random.Rng, width: Size, count: Size) -> List<Int> {
  if width == 0 { return [] }
  Set.of(List.filled_by(count, _ => [0, width - 1].get(rng.below(16)) else rng.below(width))).keys()
}

pub data Factors {
  left: Matrix,
  right: Matrix,
  mask: Matrix?,
  exclusion: Matrix? = none,
  no_diagonal: Bool = false,
  floor: Int? = none,
  limit: Size? = none,
}

pub fn Factors.choices(self) -> Choices {
  Choices {
    mask: @mask,
    exclusion: @exclusion,
    no_diagonal: @no_diagonal,
    floor: @floor,
    limit: @limit,
  }
}

pub fn random_factors(edit rng: random.Rng, width: Size) -> Factors {
  inner = rng.below(7)
  columns = random_columns(edit rng, width, rng.below(24))
  (left_values, right_values) = (Values.all[rng.below(4)], Values.all[rng.below(4)])
  height = rng.below(6)

  // A mask may also ask for columns that the product doesn't reach.
  wanted = Set.of(columns + random_columns(edit rng, width, rng.below(24))).keys()
  Factors {
    left: random_matrix(edit rng, height, inner, List.filled_by(inner, k => k), left_values),
    right: random_matrix(edit rng, inner, width, columns, right_values),
    mask: if rng.below(2) == 0 {
      random_matrix(edit rng, height, width, wanted, :small)
    } else {
      none
    },
  }
}

// Returns random factors with any mix of the choices.
pub fn random_sifted_factors(edit rng: random.Rng, width: Size) -> Factors {
  var factors = random_factors(edit rng, width)
  if rng.below(2) == 0 {
    columns = Set.of(used_columns(factors.right) + random_columns(edit rng, width, 4)).keys()
    factors.exclusion = random_matrix(edit rng, factors.left.row_count(), width, columns, :small)
  }

  factors.no_diagonal = rng.below(2) == 0
  if rng.below(2) == 0 {
    factors.floor = random_value(edit rng, Values.all[rng.below(4)])
  }

  if rng.below(4) > 0 {
    factors.limit = [0, 1, 1, 2, 3, rng.below(24), 1 << 56][rng.below(7)]
  }

  factors
}

fn used_columns(matrix: Matrix) -> List<Int> {
  var columns = Set<Int>()
  for row in 0..matrix.row_count() { columns.extend(matrix.row(row).map(entry => entry.column)) }
  columns.keys().sorted()
}

// Stands in for the rule that picks a method, to check what a row tells it.
pub fn checked_choice(given: (Size, Size), expected: (Size, Size), method: Method) -> Method {
  if given != expected {
    panic("a row gave the bound and width {given}, and not {expected}")
  }

  method
}
