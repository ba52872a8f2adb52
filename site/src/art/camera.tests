import ./slope

test "what's under the pointer stays under it in a zoom" {
  var camera = Camera()
  camera.resize(1.95)
  before = camera.place_of(vec2(0.3, 0.6))
  camera.zoom_about(vec2(0.3, 0.6), 2.5)
  expect (camera.place_of(vec2(0.3, 0.6)) - before).length() < 0.001
}

test "no gestures can lose the hill" (shape: u8, gestures: List<(i8, i8, u8)>) {
  var camera = Camera()
  camera.resize(0.3 + F32(shape) / 64)
  for (x, y, zoom) in gestures {
    camera.drag(vec2(F32(x), F32(y)) / 50)
    camera.zoom_about(vec2(0.2, 0.9), F32(zoom) / 64)
    middle = camera.place_of(vec2(0.5, 0.5))
    expect top_left.x < middle.x < bottom_right.x and middle.y < bottom_right.y

    // Farther out than it opens, the view has the hill's whole height, under a tall sky.
    if camera.zoom >= 1 {
      expect top_left.y < middle.y
    } else {
      expect camera.place_of(vec2(0, 0)).y < top_left.y
      expect (camera.place_of(vec2(1, 1)).y - bottom_right.y).abs() < 0.001
    }
  }
}

test "steps can take a mark to any plot, and keep it in view" (shape: u8, zoom: u8, x: u8, y: u8) {
  var camera = Camera(), uv = vec2(0.5, 0.5)
  camera.resize(0.3 + F32(shape) / 64)
  camera.zoom_about(vec2(0.2, 0.9), F32(zoom) / 64)
  goal = slope.to_picture(vec2(F32(x % 52), F32(y % 29)) + 0.5)
  for _ in 0..60 {
    uv = camera.track(uv, (goal - camera.place_of(uv)).map(gap => clamp(gap.round(), -1, 1)))
    expect 0 < uv.x < 1 and 0 < uv.y < 1
  }

  expect (camera.place_of(uv) - goal).max_abs_component() <= 0.51
}

// The side walls, the treetops of the woods behind, and the foot of the verge.
fn shows_whole_hill(camera: Camera) -> Bool {
  (first, last) = (camera.place_of(vec2(0, 0)), camera.place_of(vec2(1, 1)))
  first.x < -1.2 and last.x > 53.2 and first.y < -7 and last.y > slope.to_picture(vec2(0, 29)).y
}

test "zooming all the way out shows the whole hill, in any window and from any view" (
  shapes: (u8, u8),
  x: i8,
  y: i8,
  zoom: u8,
) {
  var camera = Camera()
  camera.resize(0.3 + F32(shapes.0) / 64)
  camera.zoom_about(vec2(0.2, 0.9), F32(zoom) / 64)
  camera.drag(vec2(F32(x), F32(y)) / 50)
  camera.resize(0.3 + F32(shapes.1) / 64)
  camera.zoom_about(vec2(0.5, 0.5), 0)
  expect shows_whole_hill(camera)
}
