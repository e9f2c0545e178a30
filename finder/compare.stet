// How the finder's rules compare two loudnesses, or two pitches.

part of finder

// It has to be by over a sixteenth, which is more than a steady tone wavers.
fn is_fainter(block: Block, other: Block) -> Bool {
  16 * Int(block.loudness) < 15 * Int(other.loudness)
}

// Whether neither is over half as loud again as the other, as in neighboring blocks of one note.
fn is_about(a: Int, b: Int) -> Bool { 2 * max(a, b) <= 3 * min(a, b) }

// Whether it's at most two fifths as loud as the other. That leaves room for an echo of a quarter,
// which can cancel that much of a held note, and is then a third as loud as it.
fn is_much_fainter(loudness: Int, other: Int) -> Bool { 5 * loudness <= 2 * other }

// A semitone is 6% in hertz.
fn is_within_semitone(a: Int, b: Int) -> Bool { 100 * max(a, b) <= 106 * min(a, b) }

// Whether two pitches are within about two semitones.
fn is_near(a: Int, b: Int) -> Bool { 7 * max(a, b) <= 8 * min(a, b) }
