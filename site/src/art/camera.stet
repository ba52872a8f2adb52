// The part of the picture that the canvas shows.
import shading { Camera2d, Vec2, clamp, vec2 }

// The whole hill, with its walls and some sky.
const top_left = vec2(-1.5, -8.0)
const bottom_right = vec2(53.5, 20.2)

// A narrow window opens on only part of the hill's width, so that the goats are still big enough.
const tallest_view: F32 = 36

pub const most_zoom: F32 = 4

// `aspect` is the canvas's width over its height. The view opens at a `zoom` of 1.
pub type Camera { middle: Vec2 = vec2(21, 6), aspect: F32 = 2, pub readonly zoom: F32 = 1 }

pub fn Camera.new() -> Camera { Camera {} }

pub fn Camera.resize(edit self, aspect: F32) {
  @aspect = aspect
  @zoom = max(@zoom, @least_zoom())
  @stay_on_the_hill()
}

// The zoom at which the whole hill just fits.
pub fn Camera.least_zoom(self) -> F32 {
  min(tallest_view * @aspect / (bottom_right.x - top_left.x), 1)
}

fn Camera.size(self) -> Vec2 {
  whole = bottom_right - top_left
  vec2(@aspect, 1) * clamp(whole.x / @aspect, whole.y, tallest_view) / @zoom
}

pub fn Camera.view(self) -> Camera2d { Camera2d { top_left: @middle - @size() / 2, size: @size() } }

// The place in the picture for a point from (0, 0) to (1, 1) across the canvas.
pub fn Camera.place_of(self, uv: Vec2) -> Vec2 { @middle + (uv - 0.5) * @size() }

// What's under this point of the canvas stays under it, unless an edge of the hill stops it.
pub fn Camera.zoom_about(edit self, uv: Vec2, factor: F32) {
  place = @place_of(uv)
  @zoom = clamp(@zoom * factor, @least_zoom(), most_zoom)
  @middle = place - (uv - 0.5) * @size()
  @stay_on_the_hill()
}

// Drags the picture by a fraction of the canvas.
pub fn Camera.drag(edit self, by: Vec2) {
  @middle -= by * @size()
  @stay_on_the_hill()
}

// Moves a point of the canvas by a step across the picture, and centers the view on it as nearly
// as the hill's edges allow. Returns where on the canvas it is then, which is never off its edge.
pub fn Camera.track(edit self, uv: Vec2, step: Vec2) -> Vec2 {
  var place = @place_of(uv) + step

  // A narrow window can have a great deal of sky, with nothing in it to aim at.
  place.y = max(place.y, top_left.y)
  @middle = place
  @stay_on_the_hill()
  margin = 0.02 * min(@zoom, 1)
  ((place - @middle) / @size() + 0.5).map(along => clamp(along, margin, 1 - margin))
}

// It doesn't move if the place is already well in view.
pub fn Camera.bring_into_view(edit self, place: Vec2) {
  if ((place - @middle) / @size()).max_abs_component() > 0.4 { @middle = place }
  @stay_on_the_hill()
}

// A view that's wider than the hill is centered on it, and one that's taller shows more sky.
fn Camera.stay_on_the_hill(edit self) {
  half = @size() / 2
  slack = max((bottom_right.x - top_left.x) / 2 - half.x, 0)
  center = (top_left.x + bottom_right.x) / 2
  @middle = vec2(
    clamp(@middle.x, center - slack, center + slack),
    min(max(@middle.y, top_left.y + half.y), bottom_right.y - half.y),
  )
}
