// The ground is seen from a low angle, and bulges into a hill. A place in the picture has the same
// x as the ground that it shows, and a y that runs down from about the hill's top.
import shading { Vec2, exp, sin, vec2 }
import ../rules/plots { rows }

const foreshortening: F32 = 0.68

// The hill's skyline is this far above the first row of plots.
pub const crest: F32 = -2.2

// The bulge is greatest at the top of the hill, and flattens out toward the verge.
fn bulge(x: F32) -> F32 {
  4.2 * exp(-((x - 31) / 23).powi(2)) - 1.8 + sin(x * 0.21 + 1) * 0.35
}

pub fn to_picture(ground: Vec2) -> Vec2 {
  vec2(ground.x, ground.y * foreshortening - bulge(ground.x) * (1 - ground.y / rows))
}

pub fn to_ground(picture: Vec2) -> Vec2 {
  rise = bulge(picture.x)
  vec2(picture.x, (picture.y + rise) / (foreshortening + rise / rows))
}

test "a place on the ground is found again from its place in the picture" (x: u8, y: u8) {
  ground = vec2(F32(x) / 4 - 5, F32(y) / 8 - 2)
  expect (to_ground(to_picture(ground)) - ground).length() < 0.001
}
