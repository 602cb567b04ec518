// Finds a word's marker with one lookup for each different mask, however many markers share it.

import ./layout { Marker }
import ./model { matches }

pub type MarkerIndex {
  pub readonly masks: List<u64> = [],
  positions: Map<(u64, u64), Size>,  // The first marker with each mask and value.
  pub readonly markers: ProofOnly<List<Marker>> = proof_only([]),
}
  claim every at, marker in @markers {
    @masks.has(marker.mask)
      and @positions.get((marker.mask, marker.value)) is some(first)
      and first <= at
  }

  claim every key, at in @positions {
    at < @markers.size and key == (@markers[at].mask, @markers[at].value)
  }

// Makes an empty index, for that many markers.
pub fn MarkerIndex.new(count: Size) -> MarkerIndex {
  claim result.markers.is_empty()

  // Most words look up the same missing key for some mask. In a Map that's nearly full, that key
  // may fall in a long run of others and slow every word, so the Map is kept sparse.
  var positions = Map<(u64, u64), Size>()
  positions.reserve(2 * count)
  MarkerIndex { positions }
}

// Adds the next marker, which has this position in the list.
internal fn MarkerIndex.add(edit self, marker: Marker, position: Size) {
  proved require position == @markers.size
  claim @markers == old @markers + [marker]

  @masks.push_unique(marker.mask)
  _ = @positions.get_or_insert((marker.mask, marker.value), position)
  @markers = proof_only(@markers + [marker])
}

// Returns the position of the first marker that a word matches.
pub fn MarkerIndex.first_match(self, word: u64) -> Size? {
  claim if result is some(at) { at < @markers.size and matches(@markers[at], word) }
  claim every earlier in 0..(result else @markers.size) { not matches(@markers[earlier], word) }

  var first: Size? = none
  for done, mask in @masks {
    invariant every earlier in 0..(first else @markers.size) {
      not (@masks[..done].has(@markers[earlier].mask) and matches(@markers[earlier], word))
    }

    if @positions.get((mask, word & mask)) is some(at) { first = min(at, first else at) }
  }

  first
}

// Whether some marker matches every word that a later one would.
pub fn MarkerIndex.hides(self, later: Marker) -> Bool {
  claim result == any earlier in @markers { hides_by_masks(earlier, later) }

  @masks.any(mask => (mask & later.mask) == mask and @positions.has((mask, later.value & mask)))
}

pub spec fn hides_by_masks(earlier: Marker, later: Marker) -> Bool {
  (earlier.mask & later.mask) == earlier.mask and (later.value & earlier.mask) == earlier.value
}
