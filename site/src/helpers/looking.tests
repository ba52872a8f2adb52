// Looks at the picture, and at where things are in the window.
import shading { Vec2, vec2 }
import test_tabs { BoundingBox, BrowserTab, TestColor, css }
import ../art/camera { Camera }
import ../art/slope
import ../life/breed { Breed }

pub fn unmoved_camera(tab: BrowserTab) -> Camera {
  box = tab.bounding_box(css("canvas"))
  var camera = Camera()
  camera.resize(F32(box.width.round() / box.height.round()))
  camera
}

// Where the canvas shows a place in the picture, as long as the view hasn't been moved.
pub fn pixel_of(tab: BrowserTab, picture: Vec2) -> (F64, F64) {
  (box, view) = (tab.bounding_box(css("canvas")), unmoved_camera(tab).view())
  uv = (picture - view.top_left) / view.size
  (F64(uv.x) * box.width, F64(uv.y) * box.height)
}

pub fn color_at(tab: BrowserTab, picture: Vec2) -> TestColor {
  (x, y) = pixel_of(tab, picture)
  tab.color_at(css("canvas"), x, y)
}

pub fn color_above(tab: BrowserTab, ground: Vec2, height: F32 = 0) -> TestColor {
  color_at(tab, slope.to_picture(ground) - vec2(0, height))
}

// Forty pixels from a small circle, whose middle is this high above a place on the ground.
pub fn colors_near(tab: BrowserTab, ground: Vec2, height: F32) -> List<TestColor> {
  (x, y) = pixel_of(tab, slope.to_picture(ground) - vec2(0, height))
  colors_around(tab, x, y)
}

pub fn colors_around(tab: BrowserTab, x: F64, y: F64) -> List<TestColor> {
  var colors = List<TestColor>()
  for k in 0..40 {
    offset = shading.direction(F32(k) * 2.4) * (F32(k).sqrt() * 1.6)
    colors.push(tab.color_at(css("canvas"), x + offset.x, y + offset.y))
  }

  colors
}

pub fn is_red(color: TestColor) -> Bool { color.r > 170 and color.g < 90 and color.b < 90 }

pub fn is_blue(color: TestColor) -> Bool { color.b > 140 and color.b > color.r + 70 }

pub fn is_coat_of(breed: Breed, c: TestColor) -> Bool {
  match breed {
    :toggenburg => 130 < c.r < 195 and c.r > c.g + 35 and c.g > c.b + 20 and c.b > 60
    :saanen => min(c.r, c.b) > 195
    :bagot => max(c.r, max(c.g, c.b)) < 70 and c.b > c.g
    :guernsey => c.r > 195 and c.r > c.g + 35 and c.g > c.b + 60
  }
}

// A clover's flower is white too, but it's much smaller than a goat.
pub fn shows_goat(tab: BrowserTab, ground: Vec2, breed: Breed) -> Bool {
  colors_near(tab, ground, 0.7).count(color => is_coat_of(breed, color)) >= 4
}

pub fn right_of(box: BoundingBox) -> F64 { box.x + box.width }

pub fn is_within(box: BoundingBox, frame: BoundingBox) -> Bool {
  box.x >= frame.x - 0.5
    and right_of(box) <= right_of(frame) + 0.5
    and box.y >= frame.y - 0.5
    and box.y + box.height <= frame.y + frame.height + 0.5
}
