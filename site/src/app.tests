// These tests open the page in a tab that has a GPU, and look at what it draws.
import shading { Vec2, vec2 }
import test_tabs { BrowserTab, TestColor, css, open_blank_tab, open_tab, wait }
import ./art/slope

with test_tabs

fn open_game() -> BrowserTab {
  tab = open_blank_tab()
  tab.add_gpu()
  tab.resize(960, 600)
  tab.set_frame_rate(10)
  tab.set_gpu_drawing(false)
  tab.visit("/")
  play_for(tab, 100ms)
  tab
}

// The tests' GPU is slow, so only the last frames are drawn.
fn play_for(tab: BrowserTab, time: Duration) {
  wait(time)
  tab.set_gpu_drawing(true)
  wait(200ms)
  tab.set_gpu_drawing(false)
}

// Where the canvas shows a place in the picture, as long as the view hasn't been moved.
fn pixel_of(tab: BrowserTab, picture: Vec2) -> (F64, F64) {
  box = tab.bounding_box(css("canvas"))
  var unmoved = Camera()
  unmoved.resize(F32(box.width / box.height))
  uv = (picture - unmoved.view().top_left) / unmoved.view().size
  (F64(uv.x) * box.width, F64(uv.y) * box.height)
}

fn color_at(tab: BrowserTab, picture: Vec2) -> TestColor {
  (x, y) = pixel_of(tab, picture)
  tab.color_at(css("canvas"), x, y)
}

fn color_above(tab: BrowserTab, ground: Vec2, height: F32 = 0) -> TestColor {
  color_at(tab, slope.to_picture(ground) - vec2(0, height))
}

test "the sky is blue, the verge is green and the lane is dusty, until night falls" {
  set_time_limit(3m)
  tab = open_game()
  sky = color_at(tab, vec2(30, -7.5))
  expect sky.b > 200 and sky.b > sky.r
  verge = color_above(tab, vec2(13, 28.8))
  expect verge.g > verge.r + 15 and verge.g > verge.b + 50
  lane = color_above(tab, vec2(13, 24))
  expect lane.r > lane.g > lane.b > 120

  play_for(tab, 71s)
  night = color_above(tab, vec2(13, 24))
  expect 60 < night.r < 140 and night.b > night.r
}

test "a browser without a GPU is told so" {
  expect open_tab("/").is_visible("This page needs WebGPU.")
}
