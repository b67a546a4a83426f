import ../matrix { Entry }
import ../matrix/pages { Writer }
import ../support/model

test "a quick row is summed by the method that's chosen for its own bound" {
  right = Matrix.from_rows(900, [
    [Entry(100, 1), Entry(599, 1)],
    [Entry(7, 1), Entry(8, 1)],
    [Entry(8, 1), Entry(9, 1)],
  ])
  packed = try Packed.of(right)

  // The bound is the number of terms or the span, whichever is less.
  far_apart: List<Entry> = [Entry(0, 1)]
  overlapping: List<Entry> = [Entry(1, 1), Entry(2, 1)]
  (scales, bound, span) = each((far_apart, 2, 500), (overlapping, 3, 3))
  left = Matrix.from_rows(3, [scales])
  method = each(Method.all)
  var sums = QuickSums(), writer = Writer(0, 1)
  is_written = sums.try_write_row(
    left,
    packed,
    0,
    (b, w) => model.checked_choice((b, w), (bound, span), method),
    edit writer,
  )
  expect is_written
  expect (sums.table != BucketTable()) == (method == :hashed)
  expect (sums.array != NarrowArray()) == (method == :dense)
}
