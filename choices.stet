// Which of a product's entries are wanted.
import ./matrix { Matrix }

// These are the options of spgemm.multiply, which says what each one means.
pub data Choices { mask: read Matrix? = none }
