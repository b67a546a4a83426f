# spgemm: a sparse product accumulator

A Stet package that multiplies sparse matrices of 64-bit integers. It bounds the size of each output
row, and sums the row in a small reusable hash table, or in a dense array if the row may fill up.
The product is exact, or else you're told which entry overflows.

Add it with `stet add DIR graphs/spgemm`, where DIR is this folder.

```stet
import graphs/spgemm { Entry, Matrix, multiply }

fn main() {
  // Give the number of columns, and each row as a list of Entry(column, value).
  a = Matrix.from_rows(3, [[Entry(0, 1), Entry(2, 2)], [Entry(1, -3)]])
  b = Matrix.from_rows(2, [[Entry(1, 4)], [Entry(0, 5)], [Entry(0, 6), Entry(1, -2)]])

  product = multiply(a, b)
  Console.print("{product.row(0)}")  // [Entry { column: 0, value: 12 }], since 4 and -4 cancel.

  wanted = Matrix.from_rows(2, [[], [Entry(0, 1)]])
  masked = multiply(a, b, mask: wanted)
  Console.print("{masked.get(0, 0)} {masked.get(1, 0)}")  // 0 -15
}
```

demo/main.stet finds friends in common and counts triangles. To try it, run
`stet build demo/main.stet -o tmp/demo && tmp/demo`.

| Call | What it does |
|-|-|
| `Matrix.from_rows(column_count, rows)` | Builds a matrix. A row's entries may be in any order, and zeros are dropped. It fails with `InvalidRow` for a column that's repeated or out of range. |
| `Matrix(column_count)`, `push_row(entries)` | The same, a row at a time. |
| `multiply(left, right)` | Returns the product. It fails with a `ProductError` if the shapes don't match, or with `:overflow(row, column)` for the first entry that doesn't fit. Huge terms that cancel are fine. |
| `multiply(left, right, mask)` | Returns only the entries at which `mask`, a matrix of the product's shape, isn't zero. The others can't cause an overflow. |
| `row(r)`, `get(r, c)` | A row's nonzero entries in order, or one number. A position outside the matrix panics. |
| `row_count()`, `column_count`, `entry_count()`, `==` | The shape, the number of nonzero entries, and equality. |

## How it works
A row's bound is the least of its number of terms, the width, and the size of the mask's row. If
that's at least a 64th of the width, the row goes in the dense array (dense.stet). Otherwise it goes
in a hash table with two to four slots for each entry of the bound (hashed.stet), so width alone
costs nothing, up to 2^56 columns. A matrix takes 16 bytes an entry and 8 a row. The hash isn't
keyed, so columns that were chosen to collide can make a product slow, though not wrong.

These are times to square a graph on one core of a Xeon server, beside a plain version with a Map
for each row. To get your own, run `stet build bench/main.stet -o tmp/bench && tmp/bench`.

| Graph | Entries in | Entries out | Plain | spgemm |
|-|-:|-:|-:|-:|
| A million nodes, 4 links each | 4.0 M | 16 M | 1.9 s | 0.5 s |
| 100,000 nodes, 16 links each | 1.6 M | 26 M | 1.5 s | 0.7 s |
| 10,000 nodes, 64 links each | 0.6 M | 34 M | 1.8 s | 0.3 s |
| A grid of 700 by 700 | 4.4 M | 12 M | 0.5 s | 0.4 s |
| Skewed, like a social network | 0.5 M | 23 M | 1.2 s | 0.5 s |
| Skewed, and masked to count triangles | 1.9 M | 1.3 M | 7.3 s | 1.5 s |

## What's proved
- The loops that sum, sort, copy out and clear a row never allocate. Memory grows only outside them.
- Adding one term to a sum loses nothing, however large the numbers are. That each term is added
  once, to the right sum, is only tested.
- The rule that sizes a hash table gives a power of two, at least twice the bound and under four
  times it.
- The rule that picks a method picks the dense array for a bound that equals the width, and never
  for a bound under a 64th of it.
- `push_row` refuses a column that's out of range, and a refused row leaves the matrix unchanged.

## What's only tested
- A product equals ordinary multiplication, with or without a mask, and an overflow is reported
  exactly when a wanted entry doesn't fit. Random products are compared with big-integer ones, and
  test/large.stet compares large ones with the plain version.
- A matrix accepts every valid row, and refuses a repeated column.
- Rows come out sorted, with no repeated columns or stored zeros.
- Hashed, dense and mixed rows give the same answers and the same failures.
- A row's bound is right, and the row clears only the slots that it used.

Indexes are checked at run time wherever the compiler can't rule out a bad one.
