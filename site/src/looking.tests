// Helpers for opening the page in a tab that has a GPU, pressing the hillside, and looking at it.
import shading { Vec2, vec2 }
import test_tabs { BrowserTab, TestColor, css, open_blank_tab, wait }
import ./art/camera { Camera }
import ./art/slope
import ./life/breed { Breed }
import ./life/career { Career }
import ./life/world { World }
import ./page/saving

pub fn open_game(
  has_touch_screen: Bool = false,
  width: Int = 960,
  height: Int = 600,
  saved: Career? = none,
) -> BrowserTab {
  tab = open_blank_tab()
  if saved is some(career) { tab.store(:local, saving.key, saving.encode(career)) }
  if has_touch_screen { tab.add_touch_screen() }
  tab.add_gpu()
  tab.resize(width, height)
  tab.set_frame_rate(10)
  tab.set_gpu_drawing(false)
  tab.visit("/")
  play_for(tab, 100ms)
  tab
}

// It has no GPU, so no time passes on a hill.
pub fn open_saved(career: Career) -> BrowserTab {
  tab = open_blank_tab()
  tab.store(:local, saving.key, saving.encode(career))
  tab.visit("/")
  tab
}

// A copy of the page's world as it is when open_game returns. Given the same orders at the same
// times, it says where everything in the picture should be.
pub fn twin_at_opening() -> World {
  var twin = World(1)
  for _ in 0..3 { twin.step(0.1) }
  twin
}

// The tests' GPU is slow, so only the last frames are drawn.
pub fn play_for(tab: BrowserTab, time: Duration) {
  wait(time)
  tab.set_gpu_drawing(true)
  wait(200ms)
  tab.set_gpu_drawing(false)
}

// The tests' GPU can fall far behind on a busy machine, and a reload waits only 30 seconds for it.
// Losing it for an instant lets it catch up first. A screenshot would too, but may never return.
pub fn reload_when_painted(tab: BrowserTab) {
  tab.lose_gpu(missing_for: 0s)
  tab.reload()
}

fn unmoved_camera(tab: BrowserTab) -> Camera {
  box = tab.bounding_box(css("canvas"))
  var camera = Camera()
  camera.resize(F32(box.width.round() / box.height.round()))
  camera
}

// Where the canvas shows a place in the picture, as long as the view hasn't been moved.
pub fn pixel_of(tab: BrowserTab, picture: Vec2) -> (F64, F64) {
  (box, view) = (tab.bounding_box(css("canvas")), unmoved_camera(tab).view())
  uv = (picture - view.top_left) / view.size
  (F64(uv.x) * box.width, F64(uv.y) * box.height)
}

pub fn color_at(tab: BrowserTab, picture: Vec2) -> TestColor {
  (x, y) = pixel_of(tab, picture)
  tab.color_at(css("canvas"), x, y)
}

pub fn color_above(tab: BrowserTab, ground: Vec2, height: F32 = 0) -> TestColor {
  color_at(tab, slope.to_picture(ground) - vec2(0, height))
}

// Forty pixels from a small circle, whose middle is this high above a place on the ground.
pub fn colors_near(tab: BrowserTab, ground: Vec2, height: F32) -> List<TestColor> {
  (x, y) = pixel_of(tab, slope.to_picture(ground) - vec2(0, height))
  colors_around(tab, x, y)
}

pub fn colors_around(tab: BrowserTab, x: F64, y: F64) -> List<TestColor> {
  var colors = List<TestColor>()
  for k in 0..40 {
    offset = shading.direction(F32(k) * 2.4) * (F32(k).sqrt() * 1.6)
    colors.push(tab.color_at(css("canvas"), x + offset.x, y + offset.y))
  }

  colors
}

pub fn is_red(color: TestColor) -> Bool { color.r > 170 and color.g < 90 and color.b < 90 }

pub fn is_blue(color: TestColor) -> Bool { color.b > 140 and color.b > color.r + 70 }

pub fn is_coat_of(breed: Breed, c: TestColor) -> Bool {
  match breed {
    :toggenburg => 130 < c.r < 195 and c.r > c.g + 35 and c.g > c.b + 20 and c.b > 60
    :saanen => min(c.r, c.b) > 195
    :bagot => max(c.r, max(c.g, c.b)) < 70 and c.b > c.g
    :guernsey => c.r > 195 and c.r > c.g + 35 and c.g > c.b + 60
  }
}

// A clover's flower is white too, but it's much smaller than a goat.
pub fn shows_goat(tab: BrowserTab, ground: Vec2, breed: Breed) -> Bool {
  colors_near(tab, ground, 0.7).count(color => is_coat_of(breed, color)) >= 4
}

// A pointer lands on a whole pixel, so this returns the place on the ground that was really
// pressed.
pub fn press(tab: BrowserTab, ground: Vec2, height: F32 = 0) -> ignorable Vec2 {
  (x, y) = pixel_of(tab, slope.to_picture(ground) - vec2(0, height))
  tab.point_at(css("canvas"), x.round(), y.round())
  tab.pointer_down()

  box = tab.bounding_box(css("canvas"))
  uv = vec2(F32(x.round() / box.width), F32(y.round() / box.height))
  slope.to_ground(unmoved_camera(tab).place_of(uv))
}

pub fn tap(tab: BrowserTab, ground: Vec2, height: F32 = 0) -> ignorable Vec2 {
  pressed = press(tab, ground, height)
  tab.pointer_up()
  pressed
}
