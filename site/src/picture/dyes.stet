// The animal's colors, each from deep shade to a highlight.
import browser
import vectors { vec3 }
import ./mesh { Dye }

type Color = vectors.Vec3<F64>

const scarlet = [0x3c0418, 0x8f0a22, 0xe01a22, 0xff5a36, 0xffb08a]
const gold = [0x6e2610, 0xc9660e, 0xffa81f, 0xffd257, 0xfff2b8]
const ivory = [0xa5586c, 0xdd9c9e, 0xfbdccf, 0xfff6ea, 0xffffff]

const shade_count = 64

pub type Ramp { pub readonly gradient: CanvasGradient, shades: List<Text> }

fn Ramp.new(pen: CanvasRenderingContext2D, colors: [Color]) -> Ramp {
  last = colors.size - 1
  gradient = pen.create_linear_gradient(0, 0, 1, 0)
  for i, color in colors { gradient.add_color_stop(F64(i) / F64(last), css(color)) }

  shades = List.filled_by(shade_count, shade => {
    (stop, past) = (shade * last / shade_count, shade * last % shade_count)
    css(colors[stop].mix(colors[stop + 1], (F64(past) + F64(last) / 2.0) / F64(shade_count)))
  })

  Ramp { gradient, shades }
}

pub fn Ramp.shade(self, tone: F64) -> Str {
  @shades[(tone * F64(shade_count)).to_int_clamped(0, shade_count - 1)]
}

pub type Dyes { flesh: List<Ramp>, hem: Ramp }

pub fn Dyes.new(pen: CanvasRenderingContext2D) -> Dyes {
  flesh = List.filled_by(mesh.full_gold + 1, level => {
    share = F64(level) / F64(mesh.full_gold)
    Ramp(pen, List.filled_by(gold.size, i => from_hex(scarlet[i]).mix(from_hex(gold[i]), share)))
  })

  Dyes { flesh, hem: Ramp(pen, ivory.map(from_hex)) }
}

pub fn Dyes.ramp(self, dye: Dye) -> read Ramp {
  match dye {
    :flesh(level) => @flesh[level]
    :hem => @hem
  }
}

fn from_hex(hex: Int) -> Color { vec3(F64(hex >> 16), F64((hex >> 8) & 255), F64(hex & 255)) }

fn css(color: Color) -> Text { "rgb({color.x.round()},{color.y.round()},{color.z.round()})" }
