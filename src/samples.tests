// Whole games for the tests of matches. Each lists its pegs in order, Red's first.
import ./grid { Square }

// Red 35, Blue 28.
pub const game_a = squares("e1 f1 e2 f2 e3 f3 e4 f4 e5 f5 e6 f6 e7 f7 a1 i1 a2 i2 a3 i3")

// Red 41, Blue 15, and 7 neutral.
pub const game_b = squares("f1 h1 f2 h2 f3 h3 f4 h4 f5 h5 f6 h6 f7 h7 a1 i1 a2 i2 a3 c5")

// Red 10, Blue 53.
pub const game_c = squares("a1 c1 a2 c2 a3 c3 a4 b4 a5 b5 a6 b6 a7 b7 b1 i1 b2 i2 b3 i3")

pub fn square(name: Str) -> Square { Int(name[1] - '1') * 9 + Int(name[0] - 'a') }

pub fn squares(names: Str) -> List<Square> { names.words().map(name => square(name)) }
