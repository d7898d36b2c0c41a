// The whole games that tests play. Each names its twenty squares in order, Red's first.
import ./grid { Square }

pub const red_35_to_28 = squares("e1 f1 e2 f2 e3 f3 e4 f4 e5 f5 e6 f6 e7 f7 a1 i1 a2 i2 a3 i3")

// This leaves 7 squares neutral.
pub const red_41_to_15 = squares("f1 h1 f2 h2 f3 h3 f4 h4 f5 h5 f6 h6 f7 h7 a1 i1 a2 i2 a3 c5")

pub const blue_53_to_10 = squares("a1 c1 a2 c2 a3 c3 a4 b4 a5 b5 a6 b6 a7 b7 b1 i1 b2 i2 b3 i3")

// These are one position with the colors swapped. It leaves 9 squares neutral.
pub const red_36_to_18 = squares("a4 a1 b4 b1 c4 c1 d4 d1 e4 e1 f4 f1 g4 g1 h4 h1 i4 i1 e5 e2")
pub const blue_36_to_18 = squares("a1 a4 b1 b4 c1 c4 d1 d4 e1 e4 f1 f4 g1 g4 h1 h4 i1 i4 e2 e5")

// In both of these the shortest films run straight across, so each color holds the two rows that it
// has pegs in: 18 squares each.
pub const facing_draw = squares("a1 a7 b1 b7 c1 c7 d1 d7 e1 e7 f1 f7 g1 g7 h1 h7 i1 i7 e2 e6")
pub const mirrored_draw = squares("a1 i7 b1 h7 c1 g7 d1 f7 e1 e7 f1 d7 g1 c7 h1 b7 i1 a7 a2 i6")

// The first twenty squares of the frame. Blue wins, 53 to 10.
pub const row_by_row = squares("a1 b1 c1 d1 e1 f1 g1 h1 i1 a2 b2 c2 d2 e2 f2 g2 h2 i2 a3 b3")

pub fn square(name: Str) -> Square { Int(name[1] - '1') * 9 + Int(name[0] - 'a') }

pub fn squares(names: Str) -> List<Square> { names.words().map(name => square(name)) }
