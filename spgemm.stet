// Multiplies sparse matrices of integers.

pub module

import ./matrix

pub type Entry = matrix.Entry
pub type Matrix = matrix.Matrix
pub type InvalidRow = matrix.InvalidRow
