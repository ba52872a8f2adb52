// Presses the hill with a mouse, a finger or the keyboard.
import shading { Vec2, vec2 }
import test_tabs { BrowserTab, css }
import ../art/slope
import ./looking { pixel_of, unmoved_camera }

pub type Device = mouse | finger | keyboard

// Tabs to the hill, and presses the arrow keys until the mark is as near to a pixel as it will go.
fn aim_at(tab: BrowserTab, x: F64, y: F64) {
  while not tab.is_focused(css("canvas")) { tab.press("shift+tab") }
  for _ in 0..40 {
    mark = tab.bounding_box(css(".aim"))
    (across, down) = (x - mark.x - mark.width / 2, y - mark.y - mark.height / 2)
    if across.abs() < 10 and down.abs() < 10 { return }
    if across.abs() >= 10 {
      tab.press(if across < 0 { "left" } else { "right" })
    }

    if down.abs() >= 10 {
      tab.press(if down < 0 { "up" } else { "down" })
    }
  }

  panic("The keys can't reach it.")
}

// It presses this high above a place on the ground.
pub fn Device.press(self, tab: BrowserTab, ground: Vec2, height: F32 = 0) {
  (x, y) = pixel_of(tab, slope.to_picture(ground) - vec2(0, height))
  @press_at(tab, x, y)
}

// These are pixels from the canvas's top left.
pub fn Device.press_at(self, tab: BrowserTab, x: F64, y: F64) {
  match self {
    :mouse => {
      tab.point_at(css("canvas"), x.round(), y.round())
      tab.pointer_down()
    }
    :finger => tab.finger_down(css("canvas"), x, y)
    :keyboard => {
      aim_at(tab, x, y)
      tab.key_down("space")
    }
  }
}

// Moves it without pressing or lifting.
pub fn Device.move(self, tab: BrowserTab, ground: Vec2) {
  (x, y) = pixel_of(tab, slope.to_picture(ground))
  match self {
    :mouse => tab.point_at(css("canvas"), x, y)
    :finger => tab.finger_move(css("canvas"), x, y)
    :keyboard => aim_at(tab, x, y)
  }
}

pub fn Device.lift(self, tab: BrowserTab) {
  match self {
    :mouse => tab.pointer_up()
    :finger => tab.finger_up()
    :keyboard => tab.key_up("space")
  }
}

pub fn Device.click(self, tab: BrowserTab, ground: Vec2, height: F32 = 0) {
  @press(tab, ground, height: height)
  @lift(tab)
}

pub fn Device.click_at(self, tab: BrowserTab, x: F64, y: F64) {
  @press_at(tab, x, y)
  @lift(tab)
}

// A mouse lands on a whole pixel, so this is the place that it really presses when it's aimed here.
pub fn ground_under_mouse(tab: BrowserTab, aimed_at: Vec2) -> Vec2 {
  (x, y) = pixel_of(tab, slope.to_picture(aimed_at))
  box = tab.bounding_box(css("canvas"))
  uv = vec2(F32(x.round() / box.width), F32(y.round() / box.height))
  slope.to_ground(unmoved_camera(tab).place_of(uv))
}
