// Which of a product's entries are wanted.
import ../matrix { Matrix }

// These are the options of spgemm.multiply, which says what each one means.
pub data Choices {
  mask: read Matrix? = none,
  exclusion: read Matrix? = none,
  no_diagonal: Bool = false,
  floor: Int? = none,
  limit: Size? = none,
}

// A mask is applied while a row is summed. The other choices wait until it has been.
pub fn Choices.needs_sifting(self) -> Bool {
  @exclusion is not none or @no_diagonal or @floor is not none or @limit is not none
}

// Whether a summed row of this size is sure to lose nothing.
pub inline fn Choices.keeps_whole_row(self, size: Size) -> Bool {
  @exclusion is none and not @no_diagonal and @floor is none and size <= (@limit else size)
}
