# spgemm: multiply large sparse graphs

This Stet package answers questions about a large graph by multiplying matrices. If a matrix has a
row for each person and a 1 for each of their friends, then its square counts the friends that any
two people share. From that you can suggest each person's ten best new matches, count triangles, or
find what lies a few steps from a node. A graph of a million nodes and ten million links is squared
in about half a second on four cores.

The matrices hold 64-bit integers, and store only those that aren't zero. A product is exact, or
else you're told which entry overflows. If you want only some of its entries, the rest never pile up
in memory. You can also add or remove a link without building the graph again.

## A first program
Make a project and add this package to it, where DIR is this folder.

```sh
stet new friends tool empty
cd friends
stet add DIR graphs/spgemm
```

Put this in src/main.stet, and run it with `stet run src/main.stet`. For a large graph, use
`stet build`, since `stet run` doesn't optimize.

```stet
import graphs/spgemm { Entry, Matrix, multiply }

fn main() {
  // Give the number of columns, and each row as a list of Entry(column, value). Rows and columns
  // count from 0, so the first row says that person 0 knows persons 1 and 2.
  var friends = Matrix.from_rows(4, [
    [Entry(1, 1), Entry(2, 1)],
    [Entry(0, 1), Entry(2, 1), Entry(3, 1)],
    [Entry(0, 1), Entry(1, 1), Entry(3, 1)],
    [Entry(1, 1), Entry(2, 1)],
  ])

  // Each person's row marks the clubs that they're in, and there are two clubs.
  clubs = Matrix.from_rows(2, [[], [Entry(1, 1)], [Entry(0, 1), Entry(1, 1)], []])
  for club in multiply(friends, clubs).row(0) {
    Console.print("Club {club.column} has {club.value} of person 0's friends.")
  }

  // With the graph as its mask, the square counts the triangles that each link is in.
  triangles = multiply(friends, friends, mask: friends)
  Console.print("The link from 1 to 2 is in {triangles.get(1, 2)} triangles.")

  // Find each person's ten best matches, leaving out their friends and themselves.
  best = multiply(friends, friends, exclusion: friends, no_diagonal: true, limit: 10)
  for other in best.row(0) {
    Console.print("Person 0 shares {other.value} friends with person {other.column}.")
  }

  // Person 0 takes up that suggestion.
  friends.add_at(0, 3, 1)
  Console.print("The link from 0 to 3 now has a weight of {friends.get(0, 3)}.")
}
```

It prints this.

```text
Club 0 has 1 of person 0's friends.
Club 1 has 2 of person 0's friends.
The link from 1 to 2 is in 2 triangles.
Person 0 shares 2 friends with person 3.
The link from 0 to 3 now has a weight of 1.
```

demo/main.stet is a longer example. To try it from this folder, run
`stet build demo/main.stet -o tmp/demo && tmp/demo`.

## The calls
| Call | What it does |
|-|-|
| `Matrix.from_rows(column_count, rows)` | Builds a matrix. A row's entries may be in any order, and zeros are dropped. It fails with `InvalidRow` for a column that's repeated or out of range. |
| `Matrix(column_count)`, `push_row(entries)` | The same, a row at a time. |
| `add_at(row, column, amount)` | Adds to one entry, which is 0 if nothing is stored there. An entry that comes to 0 is removed. It fails with an `InvalidChange`, and changes nothing, for `:position_out_of_range(row, column)`, or for `:sum_overflows(row, column)` if the sum doesn't fit in 64 bits. |
| `multiply(left, right)` | Returns the product. It fails with a `ProductError` if the shapes don't match, or with `:overflow(row, column)` for the first entry that doesn't fit. A term or a partial sum may pass 64 bits if later terms cancel it. |
| `multiply(left, right, mask: …, limit: …)` | Returns only the entries that the choices below keep. The others can't cause an overflow. |
| `row(r)`, `get(r, c)` | A row's nonzero entries in order, or one number. A position outside the matrix panics. |
| `row_count()`, `column_count`, `entry_count()`, `==` | The shape, the number of nonzero entries, and equality. |

`multiply` has five optional choices, and any of them may be used with any others.

| Choice | What it leaves out |
|-|-|
| `mask: m` | The entries at which `m`, a matrix of the product's shape, is zero. |
| `exclusion: m` | The entries at which `m`, a matrix of the product's shape, isn't zero, even if the mask asks for them. |
| `no_diagonal: true` | The entries whose row and column have the same number. The product needn't be square. |
| `floor: n` | The entries below `n`. Those that equal it stay. |
| `limit: n` | All but the `n` largest of the nonzero entries that the other choices leave in each row. Signs count, so -1 beats -3, and of equal values the lower column wins. `n` is from 0 to 2^56. |

The rows are still sorted by column, and not by value. Entries are compared with the floor and with
one another by their exact values, even if those don't fit in 64 bits. A matrix of the wrong shape
fails with `:wrong_mask_shape` or `:wrong_exclusion_shape`, which give the shape that it has to
have.

## Costs that could surprise you
A *term* is one entry of the left matrix times one entry of the right. Each entry of a product is
the sum of some terms.

### Memory
- **A matrix takes 16 bytes for each entry and 8 for each row.** All but small products also make a
  copy of the right matrix, at 4 bytes an entry. A matrix that you add links to keeps some spare
  room, as any List does.
- **A product can need far more memory than its answer.** Each core's scratch space follows the
  number of terms in a row. A row of few terms is cheap at any width, up to 2^56 columns. But in a
  wide matrix, a row of a million terms can take 500 MB, even if they fall in only a thousand
  columns. A product of 8 MB has needed 1.9 GB on four cores.
- **With any choice but a mask, each core holds one whole row** beside the entries that are kept.
- **Running out of memory stops the task,** and isn't a `ProductError`.

### Time
- **Large numbers are a few times slower.** A row takes the *quick path* if the right matrix has at
  most 2^28 columns, the values that the row uses from it are small, and the row's sums can't pass
  32 bits. Small means up to 2,047 at a million columns, and up to 32,767 at 65,536. Any other row
  takes the *exact path*, which is a few times slower. Under a mask, with a hub of a million links,
  large weights take two to four times as long as small ones.
- **With any choice but a mask, a sum that passes 64 bits is slower again.** Its row takes a few
  times as long, even if the sum only passes 64 bits on the way.
- **A row may take the time to read its row of the exclusion once,** even under a mask.
- **Choosing ten entries from short rows takes longer than keeping them all.** From long rows it
  takes about as long or less, in any order of the values. From short ones it takes up to about 1.6
  times as long, or about twice on a processor without AVX-512. Rows of a few dozen entries can take
  longer still, as [Measured times](#measured-times) shows.
- **An overflow isn't reported early.** The cores don't stop when one of them finds it. So even an
  overflow in the first entry can take as much time and memory as the whole product would.
- **Columns that were chosen to collide make a product slow,** though not wrong. One row of 100,000
  such columns took 4.5 s, against 8 ms. The hash has no key, since matrices aren't expected to come
  from attackers.
- **A change can take half as long as building the matrix.** Making or removing a link among a
  million nodes with ten links each takes about 0.03 ms, which is a thousandth of a build. It moves
  the later entries of its page of memory, which holds up to 16 MB or one longer row. If a row then
  belongs in another page, up to 4,096 rows are written again. That usually takes under a tenth of a
  build, but up to about half if nearly all the entries are in those rows. If a page is exactly
  full, making and removing one link in turn can cost that every time.

### Cores
- **Building and multiplying use all the cores,** and `STET_CORES` limits them. Inside
  `tasks.isolated` or a server's request they use only one.
- **A few heavy rows may all go to one core.** Work is judged by the left matrix's entries, so this
  can happen to rows that lead to far more terms than the others.
- **The numbering of the nodes can matter.** A product takes about as long wherever its linked nodes
  are numbered. But if they all lie within some 20,000 rows, it can take up to 1.6 times as long as
  if they came first, even on one core. Those rows may also need their memory twice for a moment.

## Measured times
These are times to build the graphs from lists and multiply them, on a 2 GHz Xeon server, as the
median of nine runs. The peak memory is one run's, and includes the lists. To get your own, run
`stet build bench/load.stet -o tmp/load && tmp/load`.

| Product | Entries out | One core | Four cores | Peak |
|-|-:|-:|-:|-:|
| The square of a million nodes, with 4 to 16 links each | 100 M | 1.4 s | 0.49 s | 1,950 MB |
| The square of a mesh of a million cells | 25 M | 0.5 s | 0.21 s | 780 MB |
| The square of a social graph with a million entries | 164 M | 2.0 s | 0.62 s | 2,620 MB |
| One with 4 million, masked by itself to count triangles | 3.2 M | 2.3 s | 0.73 s | 250 MB |
| The same, masked by a few candidates in each row | 19,000 | 0.6 s | 0.20 s | 250 MB |
| 300 rows, taken three steps through that graph | 30 M | 1.9 s | 0.63 s | 750 MB |

The first run takes up to two thirds as long again, as its memory is new, and repeated runs hold up
to a quarter more memory.

Choosing each node's ten best new matches in the social graph takes about as long as its whole
square, and the peak is 95 MB. The next table shows how many times as long choosing ten takes as the
whole product, on four cores. The figures for graphs are for a million nodes, and include choosing
new matches.

| Rows of the product | With AVX-512 | Without |
|-|-:|-:|
| 500 entries or more, in any order | 0.8 to 1.1 | 0.8 to 1.6 |
| Up to ten entries, so that the limit drops none | 1.1 to 1.6 | 1.1 to 1.8 |
| Up to a few hundred, from a mesh or random links | 1.1 to 1.6 | 1.2 to 1.8 |
| Sixty that are all from one right row, whose whole product is just a copy | 1.7 to 2.1 | 1.7 to 2.3 |

On one core, rows of a few dozen entries with many different values take up to 1.9 times as long, or
2.1 without AVX-512.

bench/changes.stet times changes, and bench/odd.stet times tiny and unusual inputs. bench/main.stet
compares the methods with a plain version that has a Map for each row.

## What's proved
The compiler proves these rules about answers for every input, on both the quick path and the exact
one. Their claims are in spgemm.stet, matrix.stet, matrix/building.stet and matrix/changing.stet,
and specs/ordinary.stet has the textbook product that they refer to.

- A product has the right shape, and each entry that it keeps is what ordinary multiplication gives.
  It keeps exactly the nonzero entries that the mask, the exclusion, the diagonal and the floor let
  through, and with a limit, just the best of those in each row. So the method never changes an
  answer.
- No row has more entries than the limit. The limit drops an entry only from a row that's full of
  entries that are at least as large.
- There's a product exactly when the shapes match and every kept entry fits in 64 bits. Otherwise
  the failure gives the first shape that's wrong, or the first kept entry that doesn't fit.
- In every matrix, each row is sorted, with no repeated column, column out of range or stored zero.
- `from_rows` and `push_row` accept exactly the rows whose columns are in range and not repeated,
  and store the numbers that they're given. `push_row` keeps the earlier rows, and a refused row
  leaves the matrix unchanged.
- `add_at` alters just its one entry, by just its amount, and keeps the shape. It's refused exactly
  when the position is outside the matrix or the sum doesn't fit. Then the failure says which, and
  gives the position, and the matrix is unchanged.
- `row` and `get` return what's stored, and never panic for a position inside the matrix.
  `entry_count` counts what's stored.

These rules about how a product is made are proved too, each beside its own code. They use the terms
of [How it works](#how-it-works).

- A row takes the quick path only if packing lost nothing from the entries that it uses, and its
  sums would fit in 32 bits even if no terms canceled.
- The inner loops that sum, search, sort, sift, copy out and clear a row never allocate. The code
  around them may, for any row or after every 128 entries that it copies out. This doesn't cover
  planning a masked product, or choosing from a row whose sums pass 64 bits (sifting/huge.stet),
  which both make lists.

Three rules size the scratch space. Each is proved only of the function that makes the choice. That
a product gives it the right sizes, and then does as it says, is only tested.

- A row is dense if its bound would fill the dense array, and never if its bound is under a 64th of
  it.
- The hash table in exact/hashed.stet gets at least two slots for each entry of the bound, and under
  four.
- Under a mask, the quick path needs two bytes for each column, and is chosen only if that's no more
  memory than the right matrix takes.

**Where the proofs stop.** They cover calls that return or fail. They don't show that building,
changing or multiplying ends, or never panics. Indexes, 32-bit sums and a row's count of terms are
checked at run time, so scratch space that was too small could cause a panic or an endless search,
but never a wrong answer. The proofs take Stet's own libraries as given, including that a parallel
loop has a plain loop's result. They set no limit on a call's time or its total memory.

A program that imports this package proves some of these claims again in its first `stet prove`. That
can take a minute or two. For the example above, the search gives up on two steps that are proved
here, so it ends with NOT READY. The program still builds and runs.

## What's only tested
These are checked by tests, and not for every input. `stet test --scripts` runs the tests.

- Building and multiplying finish without a panic, and a row's bound is right. Random products are
  compared with big-integer ones by every method and with any mix of the choices, and
  test/large.stet compares large ones, made on all cores, with the plain version.
- Entries that aren't kept never pile up, and a huge limit takes no memory. test/star.stet sifts 100
  million entries within 8 MB.
- Each path picks a row's method from that row's own bound, and then uses it.
- A row clears only the slots that it used, with or without a mask.
- Under a mask, each use of a long right row costs about as much as the columns that are wanted from
  it, whatever the number of rows, the weights, the width and the other choices. test/hub.stet,
  test/batches.stet and slow/weights.stet try that on a million nodes.
- A product's work is shared out wherever its linked nodes are numbered (test/numbering.stet).
- Choosing ten costs little more than the whole product, in long rows of any order and in short ones
  (slow/limits.stet). test/times.sh runs the first checks of both programs in slow/. To run them
  all, build each with `stet build` and run it on a quiet machine.
- Rows of few terms need little memory at any width, with or without a mask.
- Matrices with the same shape and entries are `==`, however they were made or changed.
  test/pages.stet tries that on products that fill a page exactly, and on those whose cores share
  one band.
- A change finishes without a panic, and is quick. test/changes.stet makes a thousand in a graph of
  a million nodes, and others that move rows between pages, and compares them with building again.
- An `InvalidRow` names the first bad row, and a column that's at fault in it.
- The example above prints what's shown, and leaves its caller with no unproved guard
  (test/caller.sh).

## How it works
You don't need this section to use the package.

**Summing a row.** A row of the product is the sum of some of the right matrix's rows, each scaled
by an entry of the left. Its *bound* is the most entries that it could have, which is the least of
its number of terms, the width, and the size of the mask's row. If the bound is at least a 64th of
the slots that a dense array would need, the row is summed in one. Otherwise it's summed in a hash
table that's sized by the bound.

**The two paths.** Unless it's small, a product first *packs* the right matrix, by copying each
entry's column and value into four bytes (quick/packed.stet). The quick path sums rows from that
copy in 32 bits. Any row that it gives up on takes the exact path, which handles numbers of any size
(product/paths.stet). Under a mask, the copy is only made if the terms that the mask wants are in
proportion to the right matrix, so a few rows never pay for all of it.

A row's *span* is the number of columns from its first to its last. On the quick path, the span
stands in for the width, and under a mask the bound is just the size of the mask's row.

| Path | Hash table | Dense array |
|-|-|-|
| Exact (exact/exact.stet) | It has two to four slots for each entry of the bound (exact/hashed.stet). | It has a slot for each column (exact/dense.stet). |
| Quick (quick/quick.stet) | Its buckets keep the terms in order (quick/buckets.stet). A row whose columns crowd a bucket takes the exact path. | It has a slot for each column of the span (quick/narrow.stet). |
| Quick, with a mask (quick/masked.stet) | It's the exact path's table. | It has a slot for each 64 columns (quick/masked_array.stet). |

**Long rows under a mask.** The quick path doesn't scan a right row that's at least half as long as
the mask's row, or any at all for a mask's row of up to 8 entries. It looks up the wanted columns
instead (quick/quick_lookups.stet). The exact path searches a right row for the wanted columns if
it's more than 8 times as long as the mask's row, and needs no table or array if the row uses few
others (exact/exact_lookups.stet). So on either path, a node that links to a hub doesn't pay for all
of the hub's links.

**Sifting.** A mask is applied while a row is summed. The other choices are applied afterward, which
is called *sifting*. The row is summed into a draft that the next row reuses, and only what it keeps
is copied to the product (sifting/sieve.stet). A row in which a sum passes 64 bits is sifted by
sorting its exact sums instead (sifting/huge.stet).

**Pages and bands.** A matrix keeps its rows in *pages*, which the cores fill separately
(matrix/pages.stet). A *band* is a run of rows that shares no page with any other. It has eight
rows, or at most 4,096 and at most an eighth of the rows before it. A core takes whole bands. But if
one band has over a third of a product's work, the cores share it, and it's then copied
(matrix/sharing.stet). One rule decides where a page ends, so equal matrices are stored alike. If a
change means that a row belongs in another page, its band is written again (matrix/changing.stet).

| Where | What's there |
|-|-|
| spgemm.stet | The package's public names, and the claims about a product. |
| matrix.stet, matrix/ | The `Matrix` type, building and changing one, its pages, and sharing rows among cores. |
| product.stet, product/ | The loop over a product's rows, the choices, and which path a row takes. |
| quick/, exact/ | The two paths. |
| sifting/ | Applying the choices to a summed row. |
| basics/ | Bitmaps, sorting, and how far to prefetch. |
| specs/ | Definitions that only claims and proofs use. |
| Each proofs/ folder | The longer proofs of the files beside it. |
| support/ | The graphs, slow models and other helpers that tests and benchmarks share. |
| test/, slow/, bench/ | Large tests that `stet test --scripts` runs, tests of time, and benchmarks. |
