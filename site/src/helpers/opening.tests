// Opens the page in a tab, and lets time pass there.
import test_tabs { BrowserTab, open_blank_tab, wait }
import ../life/career { Career }
import ../life/world { World }
import ../page/saving
import ./devices { Device }

pub fn open_game(
  has_touch_screen: Bool = false,
  width: Int = 960,
  height: Int = 600,
  saved: Career? = none,
) -> BrowserTab {
  tab = open_blank_tab()
  if saved is some(career) { tab.store(:local, saving.key, saving.encode(career)) }
  if has_touch_screen { tab.add_touch_screen() }
  tab.add_gpu()
  tab.resize(width, height)
  tab.set_frame_rate(10)
  tab.set_gpu_drawing(false)
  tab.visit("/")
  play_for(tab, 100ms)
  tab
}

// The window is 1280×800, and its top left is the canvas's. The Guernseys are chosen, since they're
// waiting on the verge, and their card shows it if they're led.
pub fn open_with_guernseys(device: Device, is_paused: Bool = false) -> BrowserTab {
  tab = open_game(has_touch_screen: device == :finger, width: 1280, height: 800)
  if is_paused { tab.press("p") }
  tab.press("4")
  tab
}

// It has no GPU, so no time passes on a hill.
pub fn open_saved(career: Career) -> BrowserTab { open_saved_text(saving.encode(career)) }

pub fn open_saved_text(text: Str) -> BrowserTab {
  tab = open_blank_tab()
  tab.store(:local, saving.key, text)
  tab.visit("/")
  tab
}

// A copy of the page's world as it is when open_game returns. Given the same orders at the same
// times, it says where everything in the picture should be.
pub fn twin_at_opening() -> World {
  var twin = World(1)
  for _ in 0..3 { twin.step(0.1) }
  twin
}

// The tests' GPU is slow, so only the last frames are drawn.
pub fn play_for(tab: BrowserTab, time: Duration) {
  wait(time)
  tab.set_gpu_drawing(true)
  wait(200ms)
  tab.set_gpu_drawing(false)
}

// The tests' GPU can fall far behind on a busy machine, and a reload waits only 30 seconds for it.
// Losing it for an instant lets it catch up first. A screenshot would too, but may never return.
pub fn reload_when_painted(tab: BrowserTab) {
  tab.lose_gpu(missing_for: 0s)
  tab.reload()
}

// A desktop, and a phone that's held either way.
pub const three_windows = [(1280, 800), (390, 780), (780, 390)]
