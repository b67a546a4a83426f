// How far ahead the code that reads and writes rows asks the processor for their memory.

pub const entries_per_cache_line = 4

// Code that writes a page asks for the memory this many entries ahead, so that no store waits.
pub const output_lead = 256

// The processor finds the rest of a longer row by itself.
pub const max_prefetched_entries = 32
