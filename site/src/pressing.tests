// These tests work the bucket and the brush, with each thing that a player may have to press with.
import test_tabs { css, wait }
import ./looking { open_game }

with test_tabs

test "a finger that rests on the hill calls the herd, without having to move" {
  set_time_limit(12m)
  tab = open_game(has_touch_screen: true)
  tab.finger_down(css("canvas"), 400, 200)
  wait(5s)
  expect tab.texts(css(".saanen small")) == ["8 on hire"]
}
