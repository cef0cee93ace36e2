// Small areas, and the figures that a census table gives for them.

const area_letters = ascii_set_where(c => c is 'a'..='z' | 'A'..='Z' | '0'..='9' | '.' | '-' | '_')

// An area's code, such as a tract's GEOID. Spaces are refused, so that a stray one can't make a
// second area out of the same place.
pub type AreaId = Text
  where 1 <= it.size <= 64 and it.bytes.all(c => area_letters.has(c)),
    "must be 1 to 64 letters, digits, dots, hyphens or underscores"

pub const max_areas = 10_000

// A set, so that no area can be in it twice.
pub type Areas = Set<AreaId> where it.size <= max_areas
