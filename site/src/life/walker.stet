// Something on legs: a goat or the goatherd.
import shading { Vec2, mix, sign }
import ./ground { inside_walls }

// `facing` eases between 1.0 for right and -1.0 for left. `stride` is how far it has ever walked,
// which sets where its legs are.
pub data Walker { at: Vec2, velocity: Vec2 = Vec2.zero(), facing: F32 = 1, stride: F32 = 0 }

// It slows down as it arrives, so that it doesn't overshoot.
pub fn Walker.walk_to(edit self, goal: Vec2, top_speed: F32, seconds: F32) {
  speed = min(top_speed, @distance_to(goal) * 4)
  @velocity = @velocity.mix((goal - @at).normalize_or_zero() * speed, min(seconds * 9, 1))
  @at = inside_walls(@at + @velocity * seconds)
  @stride += @velocity.length() * seconds
  if @velocity.x.abs() > 0.25 { @turn_to(goal, seconds) }
}

pub fn Walker.stand(edit self, seconds: F32) {
  @walk_to(@at, 0, seconds)
  @facing = mix(@facing, if @facing < 0 { -1 } else { 1 }, min(seconds * 10, 1))
}

pub fn Walker.turn_to(edit self, place: Vec2, seconds: F32) {
  @facing = mix(@facing, sign(place.x - @at.x), min(seconds * 14, 1))
}

pub fn Walker.distance_to(self, place: Vec2) -> F32 { (place - @at).length() }
