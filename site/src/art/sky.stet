// The sky, the far hills, and the light that falls on the land through the day.
import math { pi }
import shading {
  Rgb, Vec2, cos, exp, floor, fract, noise, random, rgb, sin, smoothstep, srgb, vec2, white,
}

// The sun is up for this much of the day, and it has been up for a little while when a day begins.
const daylight: F32 = 0.86
const head_start: F32 = 0.14

const noon_top = srgb(0x4f9be0)
const noon_horizon = srgb(0xd4ecf2)
const dusk_top = srgb(0x6a6fb8)
const dusk_horizon = srgb(0xffb377)
const night_top = srgb(0x0b1236)
const night_horizon = srgb(0x2c3c78)
const far_hill = srgb(0x7fa8b8)
const near_hill = srgb(0x6fa374)

// `night` and `dusk` run from 0.0 to 1.0. `orb` is where the sun is, or at night the moon.
pub data Sky { time: F32, night: F32, dusk: F32, orb: Vec2, is_moon: Bool, light: Rgb }

pub fn Sky.new(time: F32, time_of_day: F32) -> Sky {
  phase = fract(time_of_day + head_start)
  is_moon = phase > daylight
  arc = pi * (if is_moon { (phase - daylight) / (1 - daylight) } else { phase / daylight })
  height = if is_moon { -sin(arc) * 0.5 } else { sin(arc) }
  (night, dusk) = (smoothstep(0.12, -0.25, height), smoothstep(0.5, 0.1, height))
  light = rgb(1.06, 1.02, 0.94).mix(rgb(1.12, 0.76, 0.56), dusk).mix(rgb(0.24, 0.33, 0.66), night)
  orb = vec2(27 - cos(arc) * 25, 2.5 - sin(arc).abs().pow(0.45) * 9.4)
  Sky { time, night, dusk, orb, is_moon, light }
}

// The light on the land, which is dimmer where a cloud's shadow is drifting over. At night,
// the goatherd carries a lantern.
pub fn Sky.light_at(self, at: Vec2, lantern: Vec2) -> Rgb {
  cloud = smoothstep(0.55, 0.8, noise(at * vec2(0.07, 0.13) - vec2(@time * 0.03, 3)))
  glow = rgb(1.1, 0.62, 0.08) * exp(-((at - lantern) * vec2(1, 1.4)).length_squared() / 16)
  @light * white.mix(rgb(0.68, 0.74, 0.88), cloud * (1 - @night)) + glow * @night
}

// `blur` is the size of a pixel.
pub fn Sky.color_at(self, at: Vec2, blur: F32) -> Rgb {
  horizon = noon_horizon.mix(dusk_horizon, @dusk).mix(night_horizon, @night)
  top = noon_top.mix(dusk_top, @dusk).mix(night_top, @night)
  var color = horizon.mix(top, smoothstep(0, -11, at.y)) + white * (@stars(at) * @night)
  color = @with_orb(color, at, blur)
  color = @with_clouds(color, at, horizon)

  far = -3.4 + sin(at.x * 0.16 + 4) * 0.8 + noise(vec2(at.x * 0.35, 1)) * 0.9
  color = color.mix((far_hill * @light).mix(horizon, 0.35), smoothstep(-blur, blur, at.y - far))

  // The nearer hills have woods along their top, and fields below.
  near = -1.6 + sin(at.x * 0.13 + 2.4) * 0.7
  woods = noise(vec2(at.x * 2.2, 5)) * smoothstep(0.4, 0.7, noise(vec2(at.x * 0.3, 9))) * 0.6
  field = random(
    floor(at.x * 0.22 + at.y * 0.5).to_int_clamped() *% 9 +% floor(at.y - near).to_int_clamped()
  )
  farmland = (near_hill * (if at.y < near { 0.62 } else { 0.9 + field * 0.4 })) * @light
  color.mix(farmland.mix(horizon, 0.16), smoothstep(-blur, blur, at.y - near + woods))
}

fn Sky.stars(self, at: Vec2) -> F32 {
  cell = at.map(floor)
  seed = cell.x.to_int_clamped() *% 131 +% cell.y.to_int_clamped() *% 7
  star = cell + vec2(random(seed), random(seed +% 1)) * 0.8 + 0.1
  smoothstep(0.07, 0.02, (at - star).length()) * random(seed +% 2).powi(3)
    * (1 + sin(@time * 3 + star.x * 9) * 0.4)
}

fn Sky.with_orb(self, sky: Rgb, at: Vec2, blur: F32) -> Rgb {
  distance = (at - @orb).length()
  disk = smoothstep(blur, -blur, distance - 0.8)
  if @is_moon {
    crescent = disk * smoothstep(-blur, blur, (at - @orb - vec2(0.4, -0.2)).length() - 0.7)
    return (sky + rgb(0.05, 0.06, 0.1) * exp(-distance * 0.6)).mix(rgb(1, 0.97, 0.82), crescent)
  }

  (sky + rgb(0.6, 0.42, 0.15) * exp(-distance * 0.55)).mix(rgb(1.2, 1.05, 0.7), disk)
}

fn Sky.with_clouds(self, sky: Rgb, at: Vec2, horizon: Rgb) -> Rgb {
  drifted = at - vec2(@time * 0.18, 0)
  thickness = billows(drifted)
  underside = smoothstep(-0.05, 0.12, billows(drifted - vec2(0.1, 0.4)) - thickness)
  cloud = (@light * (1 - @night * 0.6)).mix(horizon * 0.85, underside * 0.7)
  sky.mix(cloud, smoothstep(0.6, 0.65, thickness) * 0.92)
}

fn billows(at: Vec2) -> F32 {
  noise(at * vec2(0.13, 0.42)) * 0.7 + noise(at * vec2(0.55, 0.9)) * 0.2 + noise(at * 1.7) * 0.1
}
