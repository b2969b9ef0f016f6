// A shot, once it has been placed on the site's grid.
import ./instrument { Prism }
import ./units { Meters, PoleHeight }

// The pole's height is kept apart from the prism's place, so that it can be corrected later.
pub data Point {
  number: Size,
  code: Text,  // with any correction
  prism: Prism,
  pole: PoleHeight,
  has_zero_distance: Bool = false,  // which is what the instrument writes if it gets no reading
  is_deleted: Bool = false,
}

// The level of what the pole's foot touches, which is above the prism if the pole is upside down.
pub fn Point.level(self) -> Meters { @prism.level - @pole }

// What was typed at the shot, by number, for each point that a CODE has named. It's kept out of the
// points, so that one with a corrected code is joined just as if that had been typed.
pub type TypedCodes = Map<Size, Text>

// Returns what was typed at the point's shot, if that differs from its code.
pub fn Point.former_code(self, typed_codes: TypedCodes) -> Text? {
  claim (result else @code) == (typed_codes.get(@number) else @code)
  claim if result is some(former) { former != @code }

  typed = try typed_codes.get(@number)
  if typed == @code { none } else { typed }
}
