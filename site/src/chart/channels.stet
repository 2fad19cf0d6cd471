// The channels that the estuary begins with, drawn by hand as chains of soundings.
import shading { Vec2, mix, saturate, vec2 }

// `depth` is in meters below mean sea level. `width` reaches from the channel's middle to its edge,
// and `valley` from there to dry land, both in cells.
pub data Sounding { at: Vec2, depth: F32, width: F32, valley: F32 }

fn sounding(x: F32, y: F32, depth: F32, width: F32, valley: F32) -> Sounding {
  Sounding { at: vec2(x, y), depth, width, valley }
}

// The main channel to Kingsreach has three bars, with a deep pool between each and the next.
const kings_channel: List<Sounding> = [
  sounding(34, 55, 13, 7, 34),
  sounding(47, 54, 9, 5, 30),
  sounding(57, 51, 5.9, 4, 28),
  sounding(66, 51, 7.5, 4, 27),
  sounding(75, 54, 11.5, 6.5, 25),
  sounding(84, 57, 11.5, 6.5, 24),
  sounding(94, 59, 7, 3.6, 23),
  sounding(103, 57, 5.8, 3.4, 22),
  sounding(112, 53, 7.5, 3.6, 20),
  sounding(121, 50, 11, 5.5, 17),
  sounding(129, 51, 11, 5.5, 14),
  sounding(139, 57, 7, 3.2, 11),
  sounding(148, 61, 5.7, 3, 10),
  sounding(158, 59, 7.5, 3.2, 9),
  sounding(169, 56, 9.5, 4, 9),
]

const north_swatch: List<Sounding> = [
  sounding(34, 30, 12, 5, 16),
  sounding(47, 32, 7, 3.5, 13),
  sounding(57, 34, 4.4, 3, 13),
  sounding(67, 32, 6, 3, 13),
  sounding(75, 29, 8.5, 4.2, 12),
  sounding(83, 31, 5.5, 2.8, 11),
  sounding(91, 29, 4.2, 2.6, 10),
  sounding(96, 21, 8, 3.5, 9),
]

const south_swatch: List<Sounding> = [
  sounding(34, 82, 12, 5, 16),
  sounding(46, 79, 6, 3.2, 14),
  sounding(56, 74, 2.7, 2.8, 14),
  sounding(66, 74, 5, 2.8, 14),
  sounding(74, 77, 7.5, 4, 13),
  sounding(82, 76, 4, 2.6, 11),
  sounding(89, 78, 2.6, 2.4, 10),
  sounding(92, 86, 8, 3.5, 9),
]

const highwick_river: List<Sounding> = [
  sounding(84, 54, 10, 4, 12),
  sounding(95, 46, 6.5, 3, 13),
  sounding(106, 41, 6, 2.8, 12),
  sounding(116, 35, 6, 2.8, 10),
  sounding(123, 27, 10, 4.4, 10),
  sounding(131, 24, 9, 3.6, 9),
  sounding(141, 27, 4.4, 2.6, 8),
  sounding(150, 25, 6.5, 2.8, 7),
  sounding(160, 21, 9, 3.5, 8),
]

const eel_river: List<Sounding> = [
  sounding(82, 59, 10, 4, 12),
  sounding(94, 68, 5, 2.6, 12),
  sounding(105, 71, 4.6, 2.6, 12),
  sounding(114, 73, 5, 2.6, 11),
  sounding(121, 79, 8.5, 4, 10),
  sounding(126, 87, 5, 2.6, 8),
  sounding(135, 91, 2.9, 2.4, 7),
  sounding(144, 87, 5, 2.6, 7),
  sounding(154, 88, 8, 3.5, 8),
]

// No ship needs these, but they'd make short cuts if someone dredged them.
const gats: List<List<Sounding>> = [
  [sounding(76, 31, 3, 1.4, 8), sounding(71, 41, 1, 1, 8), sounding(76, 50, 3, 1.4, 8)],
  [sounding(75, 75, 3, 1.4, 8), sounding(70, 66, 0.8, 1, 8), sounding(77, 59, 3, 1.4, 8)],
  [sounding(129, 48, 3, 1.4, 7), sounding(135, 39, 0.8, 1, 5), sounding(132, 27, 3, 1.4, 5)],
  [sounding(139, 60, 2.5, 1.2, 6), sounding(134, 71, 0.6, 1, 5), sounding(123, 78, 2.5, 1.2, 5)],
]

pub const all: List<List<Sounding>> =
  [kings_channel, north_swatch, south_swatch, highwick_river, eel_river] + gats

// What a sounding would read at the nearest point of the line from this one to the next.
pub fn Sounding.nearest_toward(self, next: Sounding, at: Vec2) -> Sounding {
  span = next.at - @at
  along = saturate((at - @at).dot(span) / span.length_squared())
  Sounding {
    at: @at + span * along,
    depth: mix(@depth, next.depth, along),
    width: mix(@width, next.width, along),
    valley: mix(@valley, next.valley, along),
  }
}
