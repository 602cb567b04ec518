// Counts of words and photons, which only the size of a machine keeps in range.

// The claims show that a stream of up to this many words never has too many.
pub const max_size = 1 << 56

// It would take 2^63 words in one stream, or more than 2^56 photons waiting to be taken.
pub fn too_many() -> never { panic("a count of words or photons is too large") }

pub inline fn size_of(total: i128) -> Size {
  require total >= 0
  claim if total <= max_size { too_many never called }

  Size.of(total) else too_many()
}

pub inline fn add_to(edit count: Int, more: Size) {
  claim if 0 <= old count and old count + more <= max_size { too_many never called }

  count = count.checked_add(more) else too_many()
}
