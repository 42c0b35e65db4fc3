// Every figure in every part of its stride, pressed once into a texture. Each row is a species.
import gpu
import graphics { Sampler, Texture }
import math { tau }
import shading { Camera2d, Quad, Rgba, Vec2, log2, rgba, smoothstep, transparent, vec2 }
import ../rules/animal { Species }
import ../wedge { Wedge }
import ./figures { Figure }

const frames = 16
const tile_pixels = 192

// A tile reaches this far from its figure's middle, which leaves a margin for shadows and mipmaps.
pub const reach = 1.25

const size = vec2(frames, F32(Species.all.size)) * (2 * reach)

pub type Atlas { texture: Texture }

// What a figure has at one place. `slope` is how fast its wedges deepen, in the figure's own axes.
pub data Texel { coverage: F32, slope: Vec2, trim: F32 }

data Piece { tile: Vec2, shape: Wedge, trim: F32 }

pub fn Atlas.new() -> Atlas {
  texture = graphics.create_texture_by_drawing(
    frames * tile_pixels,
    Species.all.size * tile_pixels,
    transparent,
    (edit pass) => {
      pass.camera = Camera2d { top_left: Vec2.zero(), size }
      pass.draw_quads(
        gpu.Buffer.of(all_pieces()),
        :alpha,
        piece => Quad.stroke(
          piece.tile + piece.shape.head,
          piece.tile + piece.shape.tail,
          piece.shape.width * 0.6,
        ),
        (pixel, piece) => piece.color(pixel.position_2d() - piece.tile),
      )
    },
    sampler: Sampler { repeats: false, most_mipmaps: 5 },
  )

  Atlas { texture }
}

fn tile_of(species: Species, frame: u16) -> Vec2 {
  (vec2(F32(frame), F32(Int(species))) + 0.5) * (2 * reach)
}

fn all_pieces() -> List<Piece> {
  var pieces = List<Piece>()
  for species in Species.all {
    for frame in 0..frames {
      (figure, tile) = (Figure(species, F32(frame) / frames * tau), tile_of(species, u16(frame)))
      for shape in figure.body { pieces.push(Piece { tile, shape, trim: 0 }) }
      for shape in figure.trim { pieces.push(Piece { tile, shape, trim: 1 }) }
    }
  }

  pieces
}

fn Piece.color(self, at: Vec2) -> Rgba {
  depth = @shape.depth(at)
  slope = (vec2(@shape.depth(at + vec2(0.01, 0)), @shape.depth(at + vec2(0, 0.01))) - depth) / 0.01
  rgba(slope.x, slope.y, @trim, smoothstep(-0.022, -0.008, depth))
}

// `at` and `pixel`, which is a pixel's width, are in the figure's units.
pub fn Atlas.read(self, species: Species, stride: u16, at: Vec2, pixel: F32) -> Texel {
  tile = tile_of(species, stride / (65_536 / frames))
  mip_level = max(log2(pixel * tile_pixels / (2 * reach)) - 0.6, 0)
  inside = at.max(vec2(-reach, -reach)).min(vec2(reach, reach))
  texel = @texture.sample((tile + inside) / size, mip_level: mip_level)
  Texel {
    coverage: texel.a,
    slope: texel.rg() / max(texel.a, 0.01),
    trim: texel.b / max(texel.a, 0.01),
  }
}
