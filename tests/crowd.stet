// Makes up layouts with hundreds of markers. They share a few masks, so most words fit several or
// none.
import random { Rng }
import timetags { Layout, Marker, Meaning }
import ./plain

// `hidden` has a few layouts whose last marker is hidden by an earlier one.
pub data Crowd { layout: Layout, hidden: List<Layout> = [] }

// Puts the new markers before the layout's own, and leaves out any that an earlier one hides.
pub fn any_crowd(layout: Layout, bytes: [u8], edit rng: Rng) -> Crowd {
  var crowd = Crowd { layout: Layout { ..layout, markers: [] } }
  for marker in any_markers(layout, bytes, edit rng) + layout.markers {
    if not crowd.layout.markers.any(earlier => hides(earlier, marker)) {
      crowd.layout.markers.push(marker)
    } else if crowd.hidden.size < 5 and rng.chance(0.1) {
      crowd.hidden.push(Layout { ..layout, markers: crowd.layout.markers + [marker] })
    }
  }

  crowd
}

// Some are made to fit one of the words in `bytes`.
fn any_markers(layout: Layout, bytes: [u8], edit rng: Rng) -> List<Marker> {
  size = layout.word_bytes
  masks = List.filled_by(1 + rng.below(3), _ => rng.next() >> (64 - 8 * size))
  List.filled_by(400, _ => {
    mask = masks[rng.below(masks.size)]
    at = rng.below(bytes.size / size + 1) * size
    near = if rng.chance(0.3) { bytes.slice(at, at + size) } else { none }
    value = mask & (near.map(part => plain.word_of(part, layout)) else rng.next())
    meaning: Meaning = [Meaning.ignored, :loss, :rollover][rng.below(3)]
    Marker { mask, value, meaning }
  })
}

fn hides(earlier: Marker, later: Marker) -> Bool {
  (earlier.mask & ~later.mask) == 0 and (later.value & earlier.mask) == earlier.value
}
