// The product as one would first write it, with a Map for each row. It panics on an overflow.
import ../spgemm { Entry, Matrix }

pub fn multiply(left: Matrix, right: Matrix, mask: read Matrix?) -> Matrix {
  var product = Matrix(right.column_count)
  for row in 0..left.row_count() {
    var sums = Map<Int, Int>()
    for scale in left.row(row) {
      for entry in right.row(scale.column) {
        sums.get_or_insert(entry.column, 0) += scale.value * entry.value
      }
    }

    if mask is some(wanted) { sums.retain((column, _) => wanted.get(row, column) != 0) }
    product.push_row(sums.map((column, sum) => Entry(column, sum)))
  }

  product
}
