# spgemm: a sparse product accumulator

A Stet package that multiplies sparse matrices of 64-bit integers. It bounds the size of each output
row, and sums the row in a small reusable hash table, or in a dense array if the row may fill up.
The product is exact, or else you're told which entry overflows.

Add it with `stet add DIR graphs/spgemm`, where DIR is this folder.

```stet
import graphs/spgemm { Entry, Matrix, multiply }

fn main() {
  // Give the number of columns, and each row as a list of Entry(column, value).
  a = Matrix.from_rows(3, [[Entry(0, 1), Entry(2, 2)], [Entry(1, -3)]])
  b = Matrix.from_rows(2, [[Entry(1, 4)], [Entry(0, 5)], [Entry(0, 6), Entry(1, -2)]])

  product = multiply(a, b)
  Console.print("{product.row(0)}")  // [Entry { column: 0, value: 12 }], since 4 and -4 cancel.

  wanted = Matrix.from_rows(2, [[], [Entry(0, 1)]])
  masked = multiply(a, b, mask: wanted)
  Console.print("{masked.get(0, 0)} {masked.get(1, 0)}")  // 0 -15
}
```

demo/main.stet finds friends in common and counts triangles. To try it, run
`stet build demo/main.stet -o tmp/demo && tmp/demo`.

| Call | What it does |
|-|-|
| `Matrix.from_rows(column_count, rows)` | Builds a matrix. A row's entries may be in any order, and zeros are dropped. It fails with `InvalidRow` for a column that's repeated or out of range. |
| `Matrix(column_count)`, `push_row(entries)` | The same, a row at a time. |
| `multiply(left, right)` | Returns the product. It fails with a `ProductError` if the shapes don't match, or with `:overflow(row, column)` for the first entry that doesn't fit. Huge terms that cancel are fine. |
| `multiply(left, right, mask)` | Returns only the entries at which `mask`, a matrix of the product's shape, isn't zero. The others can't cause an overflow. |
| `row(r)`, `get(r, c)` | A row's nonzero entries in order, or one number. A position outside the matrix panics. |
| `row_count()`, `column_count`, `entry_count()`, `==` | The shape, the number of nonzero entries, and equality. |

## How it works
A row's bound is the least of its number of terms, the width, and the size of the mask's row. If
that's at least a 64th of the slots that a dense array would need, the row goes in one. Otherwise it
goes in a hash table that's sized by the bound, so width alone costs nothing, up to 2^56 columns.

Building and multiplying use all the cores, and `STET_CORES` limits them. A matrix takes 16 bytes an
entry and 8 a row, in pages that the cores fill separately (pages.stet).

Unless it's small, a product first copies the right matrix to four bytes an entry (packed.stet). That
needs a width of at most 2^28, and values that fit beside a column: up to 2,047 at a million columns,
and 32,767 at 65,536. A row that uses only such values, and whose sums can't pass 32 bits, takes one
of the quick paths. Any other row takes the exact path, which is a few times slower.

| Path | Hashed | Dense |
|-|-|-|
| Exact (exact.stet) | Two to four slots for each entry of the bound (hashed.stet) | A slot for each column (dense.stet) |
| Quick (quick.stet) | Buckets that keep the terms in order (buckets.stet). A row whose columns crowd a bucket takes the exact path. | A slot for each column from the row's first to its last (narrow.stet) |
| Quick, with a mask (masked.stet) | hashed.stet | A slot for each 64 columns (ranked.stet) |

With a mask, the quick path doesn't scan a right row that's at least half as long as the mask's row,
or any at all for a mask's row of up to 8 entries. It looks up the wanted columns instead
(lookups.stet). The hash isn't keyed, so columns that were chosen to collide can make a product slow,
though not wrong.

These are times to build the graphs from lists and multiply them, on a 2 GHz Xeon server, as the
median of nine runs. The peak memory is one run's, and includes the lists. To get your own, run
`stet build bench/load.stet -o tmp/load && tmp/load`.

| Product | Entries out | One core | Four cores | Peak |
|-|-:|-:|-:|-:|
| The square of a million nodes, with 4 to 16 links each | 100 M | 1.4 s | 0.49 s | 1,950 MB |
| The square of a mesh of a million cells | 25 M | 0.5 s | 0.21 s | 780 MB |
| The square of a social graph with a million entries | 164 M | 2.0 s | 0.62 s | 2,620 MB |
| One with 4 million, masked by itself to count triangles | 3.2 M | 2.3 s | 0.73 s | 250 MB |
| The same, masked by a few candidates in each row | 19,000 | 0.6 s | 0.20 s | 250 MB |
| 300 rows, taken three steps through that graph | 30 M | 1.9 s | 0.63 s | 750 MB |

The first run takes up to half as long again, as its memory is new, and repeated runs hold up to a quarter
more memory. bench/odd.stet times tiny and unusual inputs, and bench/main.stet compares the methods
with a plain version that has a Map for each row.

## What's proved
- The loops that sum, sort, copy out and clear a row never allocate. Memory grows only outside them.
- On the exact path, adding one term to a sum loses nothing, however large the numbers are. That each
  term is added once, to the right sum, is only tested.
- The rule that sizes hashed.stet's table gives a power of two, at least twice the bound and under
  four times it.
- The rule that picks a method picks the dense array for a bound that equals the array's number of
  slots, and never for a bound under a 64th of it. That it's given the right numbers is only tested.
- `push_row` refuses a column that's out of range, and a refused row leaves the matrix unchanged.

## What's only tested
- A product equals ordinary multiplication, with or without a mask, and an overflow is reported
  exactly when a wanted entry doesn't fit. Random products are compared with big-integer ones, and
  test/large.stet compares large ones, made on all cores, with the plain version.
- A matrix accepts every valid row, and refuses a repeated column. `from_rows` gives the matrix that
  `push_row` would, or the same failure.
- Rows come out sorted, with no repeated columns or stored zeros.
- Hashed, dense and mixed rows give the same answers and the same failures, on every path.
- A row takes a quick path only if its sums fit in 32 bits.
- A row's bound is right, and the row clears only the slots that it used.

Indexes and sums are checked at run time wherever the compiler can't rule out a bad one.
