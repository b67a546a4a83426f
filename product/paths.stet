// Tries each row of a job on the quick path, which is for small numbers, and sums it on the exact
// path if that gives up.
import ../exact/exact { ExactSums, LargeSums }
import ../exact/sums { Sum }
import ../matrix { Matrix }
import ../matrix/sharing { RowRange }
import ../matrix/sink { RowSink }
import ../product { Method, ProductError }
import ../quick/masked { MaskedSums }
import ../quick/packed { Packed }
import ../quick/quick { QuickSums }
import ../specs/ordinary
import ./choices { Choices }

// The right matrix, and its packed copy if it has one.
pub type Source { pub readonly right: read Matrix, packed: read Packed? }
  claim if @packed is some(packed) { packed.rows == @right.rows() }

pub fn Source.new(right: Matrix, packed: read Packed?) -> Source {
  proved require if packed is some(copy_of_right) { copy_of_right.rows == right.rows() }

  Source { right, packed }
}

// One job's scratch space, and the matrices that it sums its rows from.
pub type Paths {
  pub readonly left: read Matrix,
  pub readonly right: read Matrix,
  pub readonly mask: read Matrix?,
  quick: QuickPath,
  exact: ExactSums = ExactSums(),
}

// There's a quick path only if the right matrix was packed. Each case holds all that it needs, so
// the mask is here a second time.
type QuickPath =
  | closed
  | unmasked(sums: QuickSums, packed: read Packed)
  | masked(sums: MaskedSums, packed: read Packed, mask: read Matrix)

pub inline fn Paths.new(left: Matrix, source: Source, mask: read Matrix?, job: RowRange) -> Paths {
  claim result.is_ready(job.first_row)
  claim identical(result.left, left) and identical(result.right, source.right)
  claim identical(result.mask, mask)

  quick: QuickPath = if source.packed is not some(packed) {
    :closed
  } else if mask is some(wanted) {
    :masked(MaskedSums(left, packed, wanted, job), packed, wanted)
  } else {
    :unmasked(QuickSums(), packed)
  }

  Paths { left, right: source.right, mask, quick }
}

// Whether everything is in place to sum the job's rows from this one on.
pub spec fn Paths.is_ready(self, row: Int) -> Bool {
  @exact.is_clear() and match @quick {
    :closed => true
    :unmasked(sums, packed) => @mask is none and packed.rows == @right.rows() and sums.is_clear()
    :masked(sums, packed, mask) => @mask is some(wanted)
      and identical(wanted, mask)
      and packed.rows == @right.rows()
      and sums.is_ready(@left.rows(), packed, mask, row)
  }
}

// Adds a row of the product to the sink, and returns none, unless `large` says otherwise.
pub inline fn Paths.write_row(
  edit self,
  row: Size,
  choose: pure fn(Size, Size) -> Method,
  large: LargeSums,
  edit sink: any RowSink,
) -> List<Sum>? fails ProductError {
  proved require @is_ready(row) and sink.is_ready()
  claim row < @left.rows().size
  claim if succeeds { @is_ready(row + 1) }
  claim if succeeds {
    if result is some(listed) {
      large == :list
        and ordinary.lists_sums(
          listed,
          @left.rows()[row],
          @right.rows(),
          ordinary.mask_row(@mask, row),
        )
    } else {
      sink.has_added_to(old sink)
        and ordinary.is_summed(sink.last_row(), @left, @right.rows(), @mask, row)
    }
  }

  claim if fails problem {
    large == :check
      and problem is :overflow(at, column)
      and at == row
      and ordinary.is_first_overflow(@left, @right, Choices { mask: @mask }, at, column)
  }

  is_written = match edit @quick {
    :closed => false
    :unmasked(sums, packed) => sums.try_write_row(@left, packed, row, choose, edit sink)
    :masked(sums, packed, mask) => {
      sums.try_write_row(proof_only(@left), @right, packed, mask, row, choose, edit sink)
    }
  }

  if is_written { return none }
  @exact.write_row(@left, @right, @mask, row, choose, large, edit sink)
}
