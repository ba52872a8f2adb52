// Everything that stands on the ground is painted from three kinds of brush mark.
import shading { Quad, Rgb, Rgba, Vec2, mix, rgb, saturate, smoothstep, vec2 }
import ./lens

// A limb has round ends, a leaf has pointed ones, and a haze is an oval that fades out.
pub type Shape = limb | leaf | haze

pub data Mark { shape: Shape, from: Vec2, to: Vec2, from_radius: F32, to_radius: F32, color: Rgba }

// `blur` is the size of a pixel.
pub fn Mark.quad(self, blur: F32) -> Quad {
  along = (@to - @from).normalize() else vec2(1, 0)
  radius = max(@from_radius, @to_radius) + blur
  ends = if @shape == :limb { radius } else { blur }
  Quad {
    center: @from.mix(@to, 0.5),
    across: along * ((@to - @from).length() / 2 + ends),
    down: along.perpendicular() * radius,
  }
}

// How far along the mark a place is, from 0.0 to 1.0, and its offset from the mark's middle there.
fn Mark.locate(self, at: Vec2) -> (F32, Vec2) {
  span = @to - @from
  along = saturate((at - @from).dot(span) / max(span.length_squared(), 1e-8))
  (along, at - @from - span * along)
}

fn Mark.half_width(self, along: F32) -> F32 {
  radius = mix(@from_radius, @to_radius, along)
  if @shape == :leaf { radius * 4 * along * (1 - along) } else { radius }
}

// How far a place is outside the edge of a limb or a leaf. It's negative inside.
pub fn Mark.distance_to(self, at: Vec2) -> F32 {
  (along, offset) = @locate(at)
  offset.length() - @half_width(along)
}

pub fn Mark.color_at(self, at: Vec2, blur: F32) -> Rgba {
  (along, offset) = @locate(at)
  width = @half_width(along)
  if @shape == :haze {
    distance = vec2(along * 2 - 1, offset.length() / max(width, 1e-4)).length()
    return @color.rgb().with_alpha(@color.a * smoothstep(1, 0.3, distance))
  }

  // A leaf is folded along its rib, and a limb is rounded. Both are lighter on top.
  fold = if @shape == :leaf { blur } else { max(width, blur) }
  shade = 1 - smoothstep(-fold, fold, offset.y) * 0.24

  // A mark that's thinner than a pixel is drawn fainter.
  coverage = saturate((width - offset.length()) / blur + 0.5) * min(width * 2 / blur, 1)
  (@color.rgb() * shade).with_alpha(@color.a * coverage)
}

pub fn Mark.faded(self, fading: F32) -> Mark {
  Mark { ..self, color: lens.fade(@color.rgb(), fading).with_alpha(@color.a) }
}

// A drawing that's being made. Its own places have y running up from `origin`, and x running the
// way that it's `facing`, which is 1.0 for right and -1.0 for left.
pub data Sketch { origin: Vec2, scale: F32 = 1, facing: F32 = 1, marks: List<Mark> = [] }

pub fn Sketch.place(self, at: Vec2) -> Vec2 { @origin + vec2(at.x * @facing, -at.y) * @scale }

pub fn Sketch.add(edit self, shape: Shape, from: Vec2, to: Vec2, radii: (F32, F32), color: Rgba) {
  @marks.push(Mark {
    shape,
    from: @place(from),
    to: @place(to),
    from_radius: radii.0 * @scale,
    to_radius: radii.1 * @scale,
    color,
  })
}

pub fn Sketch.taper(edit self, from: Vec2, to: Vec2, thick: F32, thin: F32, color: Rgb) {
  @add(:limb, from, to, (thick, thin), color.opaque())
}

pub fn Sketch.line(edit self, from: Vec2, to: Vec2, radius: F32, color: Rgb) {
  @taper(from, to, radius, radius, color)
}

pub fn Sketch.dot(edit self, at: Vec2, radius: F32, color: Rgb) { @line(at, at, radius, color) }

pub fn Sketch.leaf(edit self, from: Vec2, span: Vec2, radius: F32, color: Rgb) {
  @add(:leaf, from, from + span, (radius, radius), color.opaque())
}

pub fn Sketch.haze(edit self, middle: Vec2, half_size: Vec2, color: Rgba) {
  across = vec2(half_size.x, 0)
  @add(:haze, middle - across, middle + across, (half_size.y, half_size.y), color)
}

pub fn Sketch.shadow(edit self, half_width: F32) {
  @haze(
    vec2(-0.1 * half_width, 0),
    vec2(1, 0.33) * half_width,
    rgb(0.01, 0.03, 0.03).with_alpha(0.5),
  )
}

// Draws a line round all that's been painted so far, by putting a fatter copy of it behind.
pub fn Sketch.outline(edit self, width: F32, color: Rgb) {
  (hazes, solids) =
    (@marks.filter(mark => mark.shape == :haze), @marks.filter(mark => mark.shape != :haze))
  behind = solids.map(mark => Mark {
    ..mark,
    from_radius: mark.from_radius + width,
    to_radius: mark.to_radius + width,
    color: color.opaque(),
  })

  @marks = hazes + behind + solids
}
