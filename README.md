# spgemm: a sparse product accumulator

A Stet package that multiplies sparse matrices of 64-bit integers. It bounds the size of each output
row, and sums the row in a small reusable hash table, or in a dense array if the row may fill up.
The product is exact, or else you're told which entry overflows. It can keep just the best entries of
each row, without ever holding the rest.

Add it with `stet add DIR graphs/spgemm`, where DIR is this folder.

```stet
import graphs/spgemm { Entry, Matrix, multiply }

fn main() {
  // Give the number of columns, and each row as a list of Entry(column, value).
  a = Matrix.from_rows(3, [[Entry(0, 1), Entry(2, 2)], [Entry(1, -3)]])
  b = Matrix.from_rows(2, [[Entry(1, 4)], [Entry(0, 5)], [Entry(0, 6), Entry(1, -2)]])

  product = multiply(a, b)
  Console.print("{product.row(0)}")  // [Entry { column: 0, value: 12 }], since 4 and -4 cancel.

  wanted = Matrix.from_rows(2, [[], [Entry(0, 1)]])
  masked = multiply(a, b, mask: wanted)
  Console.print("{masked.get(0, 0)} {masked.get(1, 0)}")  // 0 -15

  // Find each person's ten best matches, among those that they aren't yet linked to.
  var links = Matrix.from_rows(3, [[Entry(1, 1)], [Entry(0, 1), Entry(2, 1)], [Entry(1, 1)]])
  best = multiply(links, links, exclusion: links, no_diagonal: true, limit: 10)
  Console.print("{best.row(0)}")  // [Entry { column: 2, value: 1 }], as both know person 1.

  // Person 0 takes up that suggestion, so add 1 at row 0, column 2.
  links.add_at(0, 2, 1)
  Console.print("{links.get(0, 2)}")  // 1
}
```

demo/main.stet suggests new friends, counts triangles, and records a new friendship. To try it, run
`stet build demo/main.stet -o tmp/demo && tmp/demo`.

| Call | What it does |
|-|-|
| `Matrix.from_rows(column_count, rows)` | Builds a matrix. A row's entries may be in any order, and zeros are dropped. It fails with `InvalidRow` for a column that's repeated or out of range. |
| `Matrix(column_count)`, `push_row(entries)` | The same, a row at a time. |
| `add_at(row, column, amount)` | Adds to one entry, which is 0 if nothing is stored there. An entry that comes to 0 is removed. It fails with an `InvalidChange`, and changes nothing, for `:position_out_of_range(row, column)`, or for `:sum_overflows(row, column)` if the sum doesn't fit in 64 bits. |
| `multiply(left, right)` | Returns the product. It fails with a `ProductError` if the shapes don't match, or with `:overflow(row, column)` for the first entry that doesn't fit. Huge terms that cancel are fine. |
| `multiply(left, right, mask: …, limit: …)` | Returns only the entries that the choices below keep. The others can't cause an overflow. |
| `row(r)`, `get(r, c)` | A row's nonzero entries in order, or one number. A position outside the matrix panics. |
| `row_count()`, `column_count`, `entry_count()`, `==` | The shape, the number of nonzero entries, and equality. |

`multiply` has five optional choices, and any of them may be used with any others.

| Choice | What it leaves out |
|-|-|
| `mask: m` | The entries at which `m`, a matrix of the product's shape, is zero. |
| `exclusion: m` | The entries at which `m`, a matrix of the product's shape, isn't zero, even if the mask asks for them. |
| `no_diagonal: true` | The entries whose row and column have the same number. The product needn't be square. |
| `floor: n` | The entries below `n`. Those that equal it stay. |
| `limit: n` | All but the `n` largest of the nonzero entries that the other choices leave in each row. Signs count, so -1 beats -3, and of equal values the lower column wins. `n` is from 0 to 2^56. |

The rows are still sorted by column, and not by value. Entries are compared by their exact values,
even if those don't fit in 64 bits. A matrix of the wrong shape fails with `:wrong_mask_shape` or
`:wrong_exclusion_shape`, which give the shape that it has to have.

## How it works
A row's bound is the least of its number of terms, the width, and the size of the mask's row. If
that's at least a 64th of the slots that a dense array would need, the row goes in one. Otherwise it
goes in a hash table that's sized by the bound, so a row of few terms is cheap at any width, up to
2^56 columns. On the quick paths below, a row's span stands in for the width, and under a mask the
bound is just the size of the mask's row.

Each core's scratch space follows the bound, and not the size of the answer. So in a wide matrix, a
row of a million terms can take 500 MB, even if they fall in only a thousand columns. A product of
8 MB has needed 1.9 GB on four cores. Running out of memory stops the task, and isn't a `ProductError`.

Building and multiplying use all the cores, and `STET_CORES` limits them. Inside `tasks.isolated` or
a server's request they use only one. A matrix takes 16 bytes an entry and 8 a row, in pages that the
cores fill separately (pages.stet). A core takes whole bands of rows. A band is eight rows, or at most
4,096 and at most an eighth of the rows before it. Work is judged by the left matrix's entries, so a
few rows that lead to far more terms than the others may all go to one core.

If one band has over a third of a product's work, the cores share it, and it's then copied. So a
product takes about as long wherever its linked nodes are numbered. But if they all lie within some
20,000 rows, it can take up to 1.6 times as long as if they came first, even on one core, and a band that's
copied needs its memory twice for a moment.

The cores don't stop when one finds an overflow. So even an overflow in the first entry can take as
much time and memory to report as the whole product would take to make.

A change that makes or removes an entry moves the later entries of its page, which holds up to 16 MB
or one longer row (splicing.stet). A page that outgrows its memory gets spare room, as any List does.
If a row then belongs in another page, its band is written again, so that equal matrices are still
stored alike.

Unless it's small, a product first copies the right matrix to four bytes an entry (packed.stet). That
needs a width of at most 2^28, and values that fit beside a column: up to 2,047 at a million columns,
and 32,767 at 65,536. A row that uses only such values, and whose sums can't pass 32 bits, takes one
of the quick paths. Any other row takes the exact path, which is a few times slower. Under a mask, the
copy is only made if the terms that the mask wants are in proportion to the right matrix, so a few
rows never pay for all of it.

| Path | Hashed | Dense |
|-|-|-|
| Exact (exact.stet) | Two to four slots for each entry of the bound (hashed.stet) | A slot for each column (dense.stet) |
| Quick (quick.stet) | Buckets that keep the terms in order (buckets.stet). A row whose columns crowd a bucket takes the exact path. | A slot for each column from the row's first to its last (narrow.stet) |
| Quick, with a mask (masked.stet) | hashed.stet | A slot for each 64 columns (ranked.stet) |

With a mask, the quick path doesn't scan a right row that's at least half as long as the mask's row,
or any at all for a mask's row of up to 8 entries. It looks up the wanted columns instead
(lookups.stet). The exact path searches a right row for the wanted columns if it's more than 8 times
as long as the mask's row, and needs no accumulator if the row uses few others (searched.stet). So on
either path, a node that links to a hub doesn't pay for all of the hub's links. With a hub of a million
links, large weights take two to four times as long as small ones.

With any choice but a mask, a row is summed in the same ways, but into a draft that the next row
reuses, and only what it keeps is copied to the product (sieve.stet). So memory follows the entries
that are kept, and one whole row for each core. A row in which a sum passes 64 bits, even on the way,
is sifted by sorting its exact sums instead (huge.stet), which is a few times slower. A row may take
the time to read its row of the exclusion once, even under a mask.

The hash isn't keyed, so columns that were chosen to collide can make a product slow, though not
wrong. One row of 100,000 such columns took 4.5 s, against 8 ms. Matrices aren't expected to come from
attackers.

These are times to build the graphs from lists and multiply them, on a 2 GHz Xeon server, as the
median of nine runs. The peak memory is one run's, and includes the lists. To get your own, run
`stet build bench/load.stet -o tmp/load && tmp/load`.

| Product | Entries out | One core | Four cores | Peak |
|-|-:|-:|-:|-:|
| The square of a million nodes, with 4 to 16 links each | 100 M | 1.4 s | 0.49 s | 1,950 MB |
| The square of a mesh of a million cells | 25 M | 0.5 s | 0.21 s | 780 MB |
| The square of a social graph with a million entries | 164 M | 2.0 s | 0.62 s | 2,620 MB |
| One with 4 million, masked by itself to count triangles | 3.2 M | 2.3 s | 0.73 s | 250 MB |
| The same, masked by a few candidates in each row | 19,000 | 0.6 s | 0.20 s | 250 MB |
| 300 rows, taken three steps through that graph | 30 M | 1.9 s | 0.63 s | 750 MB |

The first run takes up to two thirds as long again, as its memory is new, and repeated runs hold up to
a quarter more memory.

Choosing each node's ten best new matches in the social graph takes about as long as its whole square,
and the peak is 95 MB. This is how many times as long choosing ten takes as the whole product, on four
cores. Those for graphs are for a million nodes, and include choosing new matches.

| Rows of the product | With AVX-512 | Without |
|-|-:|-:|
| 500 entries or more, in any order | 0.8 to 1.1 | 0.8 to 1.6 |
| Up to ten entries, so that the limit drops none | 1.1 to 1.6 | 1.1 to 1.8 |
| Up to a few hundred, from a mesh or random links | 1.1 to 1.6 | 1.2 to 1.8 |
| Sixty that are all from one right row, whose whole product is just a copy | 1.7 to 2.1 | 1.7 to 2.3 |

On one core, rows of a few dozen entries with many different values take up to 1.9 times as long, or
2.1 without AVX-512.

Making or removing a link among a million nodes with ten links each takes about 0.03 ms, which is a
thousandth of the time to build them from lists. Writing a band again usually takes under a tenth of a
build, but up to about half if nearly all the entries are within 4,096 rows. If a page is exactly full,
making and removing one link in turn can cost that every time. bench/changes.stet times changes.

bench/odd.stet times tiny and unusual inputs, and bench/main.stet compares the methods with a plain
version that has a Map for each row.

## What's proved
These rules about answers hold for every input, on the exact path and all the quick ones. Their claims
are in spgemm.stet and matrix.stet, and ordinary.stet has the textbook product that they refer to.

- A product has the right shape, and each entry that it keeps is what ordinary multiplication gives.
  It keeps exactly the nonzero entries that the mask, the exclusion, the diagonal and the floor let
  through, and with a limit, just the best of those in each row. So the method never changes an answer.
- No row has more entries than the limit. The limit drops an entry only from a row that's full of
  entries that are at least as large.
- There's a product exactly when the shapes match and every kept entry fits in 64 bits. Otherwise
  the failure gives the first shape that's wrong, or the first kept entry that doesn't fit.
- In every matrix, each row is sorted, with no repeated column, column out of range or stored zero.
- `from_rows` and `push_row` accept exactly the rows whose columns are in range and not repeated, and
  store the numbers that they're given. `push_row` keeps the earlier rows, and a refused row leaves
  the matrix unchanged.
- `add_at` alters just its one entry, by just its amount, and keeps the shape. It's refused exactly
  when the position is outside the matrix or the sum doesn't fit. Then the failure says which, and
  gives the position, and the matrix is unchanged.
- `row` and `get` return what's stored, and never panic for a position inside the matrix.
  `entry_count` counts what's stored.

These rules about how a product is made are proved too, each beside its own code.

- A row takes a quick path only if packing lost nothing from the entries that it uses, and its sums
  would fit in 32 bits even if no terms canceled.
- The inner loops that sum, search, sort, sift, copy out and clear a row never allocate. The code
  around them may, for any row or after every 128 entries that it copies out. This doesn't cover
  planning a masked product, or choosing from a row whose sums pass 64 bits (huge.stet), which both
  make lists.

Three rules size the scratch space. Each is proved only of the function that makes the choice. That
a product gives it the right sizes, and then does as it says, is only tested.

- A row is dense if its bound would fill the dense array, and never if its bound is under a 64th of it.
- The hash table in hashed.stet gets at least two slots for each entry of the bound, and under four.
- Under a mask, the quick path needs two bytes for each column, and is chosen only if that's no more
  memory than the right matrix takes.

**Where the proofs stop.** They cover calls that return or fail. They don't show that building,
changing or multiplying ends, or never panics. Indexes, 32-bit sums and a row's count of terms are
checked at run time, so scratch space that was too small could cause a panic or an endless search,
but never a wrong answer. The proofs take Stet's own libraries as given, including that a parallel
loop has a plain loop's result. They set no limit on a call's time or its total memory.

A program that imports this package proves some of these claims again in its first `stet prove`.

## What's only tested
- Building and multiplying finish without a panic, and a row's bound is right. Random products are
  compared with big-integer ones by every method and with any mix of the choices, and test/large.stet
  compares large ones, made on all cores, with the plain version.
- Entries that aren't kept never pile up, and a huge limit takes no memory. test/star.stet sifts 100
  million entries within 8 MB.
- Each path picks a row's method from that row's own bound, and then uses it.
- A row clears only the slots that it used, with or without a mask.
- Under a mask, each use of a long right row costs about as much as the columns that are wanted from
  it, whatever the number of rows, the weights, the width and the other choices. test/hub.stet,
  test/batches.stet and slow/weights.stet try that on a million nodes.
- A product's work is shared out wherever its linked nodes are numbered (test/numbering.stet).
- Choosing ten costs little more than the whole product, in long rows of any order and in short ones
  (slow/limits.stet). test/times.sh runs the first checks of both programs in slow/. To run them all,
  build each with `stet build` and run it on a quiet machine.
- Rows of few terms need little memory at any width, with or without a mask.
- Matrices with the same shape and entries are `==`, however they were made or changed.
- A change finishes without a panic, and is quick. test/changes.stet makes a thousand in a graph of a
  million nodes, and others that move rows between pages, and compares them with building again.
- An `InvalidRow` names the first bad row, and a column that's at fault in it.
- The example above leaves its caller with no unproved guard (test/caller.sh).
