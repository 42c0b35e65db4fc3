// Each species as a handful of wedges. A figure faces right, and fits between -1 and 1 each way.
// `stride` is the angle that its gait has reached.
import math { pi }
import shading { Vec2, cos, direction, sin, vec2 }
import ../rules/animal { Species }
import ../wedge { Wedge }

// The trim is what has the second color, such as a face, a beak or horns.
pub data Figure { body: List<Wedge>, trim: List<Wedge> }

pub fn Figure.new(species: Species, stride: F32) -> Figure {
  match species {
    :sheep => sheep(stride)
    :geese => goose(stride)
    :fish => fish(stride)
    :goats => goat(stride)
    :oxen => ox(stride)
  }
}

// A leg hangs from its hip, and swings forward by an angle.
fn leg(hip: Vec2, swing: F32, length: F32, width: F32 = 0.22) -> Wedge {
  Wedge { head: hip, tail: hip + direction(pi / 2 - swing) * length, width }
}

fn walking_legs(stride: F32, width: F32) -> List<Wedge> {
  (fore, hind) = (vec2(0.26, 0.1), vec2(-0.5, 0.1))
  [
    leg(fore, sin(stride) * 0.5, 0.68, width: width),
    leg(fore, sin(stride) * -0.5, 0.68, width: width),
    leg(hind, cos(stride) * 0.45 - 0.1, 0.68, width: width),
    leg(hind, cos(stride) * -0.45 - 0.1, 0.68, width: width),
  ]
}

// A sheep is a plump bale of fleece, with a darker face and a drooping ear.
fn sheep(stride: F32) -> Figure {
  nod = sin(stride * 2) * 0.04
  Figure {
    body: walking_legs(stride, 0.24) + [
      Wedge(-0.56, -0.26, -0.9, -0.04 + nod, 0.24),
      Wedge(-0.58, -0.26, 0.4, -0.46, 0.36),
      Wedge(-0.58, 0.14, 0.4, 0.34, 0.36),
      Wedge(-0.64, -0.06, 0.7, -0.06, 0.66),
      Wedge(0.26, -0.1, 0.74, -0.52, 0.5),
      Wedge(0.36, -0.06, -0.7, -0.06, 0.82),
    ],
    trim: [
      Wedge(0.48, -0.52 + nod, 0.98, -0.26 + nod, 0.38),
      Wedge(0.56, -0.6 + nod, 0.16, -0.62, 0.17),
    ],
  }
}

fn goose(stride: F32) -> Figure {
  peck = sin(stride * 2) * 0.07
  Figure {
    body: [
      Wedge(0.24, 0.2, 0.48 + peck, -0.86, 0.34),
      Wedge(0.46, 0.16, -0.9, -0.06, 0.66),
      Wedge(0.08, 0.02, -0.66, -0.42 + sin(stride) * 0.2, 0.4),
      Wedge(0.28 + peck, -0.64, 0.8 + peck, -0.58, 0.32),
    ],
    trim: [
      Wedge(0.58 + peck, -0.61, 0.92 + peck, -0.56, 0.17),
      leg(vec2(0.04, 0.32), sin(stride) * 0.7, 0.55, width: 0.18),
      leg(vec2(-0.04, 0.32), sin(stride) * -0.7, 0.55, width: 0.18),
    ],
  }
}

fn fish(stride: F32) -> Figure {
  (flick, sway) = (sin(stride) * 0.3, sin(stride + 1.2) * 0.12)
  Figure {
    body: [Wedge(-0.84, flick, -0.25, sway, 0.62), Wedge(0.42, 0, -0.75, sway, 0.7)],
    trim: [
      Wedge(0.14, -0.2, -0.22, -0.56 + sway, 0.2),
      Wedge(0.14, 0.2, -0.18, 0.52 + sway, 0.2),
      Wedge(0.3, 0, 0.98, sway * -0.4, 0.66),
    ],
  }
}

// A goat bounds, with both forelegs reaching out as both hind legs push off.
fn goat(stride: F32) -> Figure {
  (reach, rear) = (sin(stride) * 0.75 + 0.3, cos(stride) * 0.09)
  (fore, hind) = (vec2(0.24, 0.16 - rear), vec2(-0.42, 0.16 + rear))
  Figure {
    body: [
      leg(fore, reach, 0.7),
      leg(fore, reach - 0.4, 0.7),
      leg(hind, -reach, 0.64),
      leg(hind, 0.4 - reach, 0.64),
      Wedge(-0.54, rear - 0.08, -0.8, rear - 0.4, 0.16),
      Wedge(-0.6, 0.04 + rear, 0.3, 0.04, 0.52),
      Wedge(0.4, 0.04 - rear, -0.5, 0.04, 0.56),
      Wedge(0.26, 0.02, 0.62, -0.56, 0.32),
      Wedge(0.44, -0.38, 0.94, -0.2, 0.32),
    ],
    trim: [
      Wedge(0.56, -0.44, 0.26, -0.94, 0.2), Wedge(0.42, -0.8, -0.1, -0.9, 0.18),
      Wedge(0.08, -0.88, -0.4, -0.56, 0.16),
    ],
  }
}

fn ox(stride: F32) -> Figure {
  nod = sin(stride * 2) * 0.03
  Figure {
    body: walking_legs(stride, 0.28) + [
      Wedge(-0.72, -0.34, -0.92 + sin(stride) * 0.06, 0.36, 0.13),
      Wedge(-0.74, -0.06, 0.6, -0.06, 0.66),
      Wedge(-0.7, -0.26, 0.5, -0.36, 0.26),
      Wedge(0.48, -0.1, -0.8, -0.02, 0.86),
      Wedge(0.46, -0.32 + nod, 0.96, 0.14 + nod, 0.48),
    ],
    trim: [
      Wedge(0.52, -0.34 + nod, 0.42, -0.88 + nod, 0.17),
      Wedge(0.62, -0.32 + nod, 0.97, -0.74 + nod, 0.17),
    ],
  }
}
