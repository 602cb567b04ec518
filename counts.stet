// Counts of words and photons, which only the size of a machine keeps in range.

// It would take 2^63 words in one stream, or more than 2^56 photons waiting to be taken.
pub fn too_many() -> never { panic("a count of words or photons is too large") }

pub inline fn size_of(total: i128) -> Size {
  require total >= 0

  Size.of(total) else too_many()
}

pub inline fn add_to(edit count: Int, more: Size) {
  count = count.checked_add(more) else too_many()
}
