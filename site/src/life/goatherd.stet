// The player's goatherd, who runs to a herd, rattles her bucket and leads it away.
import shading { Vec2, vec2 }
import ./breed { Breed }
import ./herd { Herd }
import ./walker { Walker }

const running_speed: F32 = 15
const leading_speed: F32 = 5
const earshot: F32 = 2.5

pub data Errand { breed: Breed, goal: Vec2 }

// She `is_leading` once the first errand's herd has heard the bucket. While she `is_rattling` it,
// the herd stays at her heels and doesn't graze.
pub type Goatherd {
  pub readonly walker: Walker = Walker { at: vec2(14, 24) },
  pub readonly errands: List<Errand> = [],
  pub readonly is_leading: Bool = false,
  is_rattling: Bool = false,
}

pub fn Goatherd.new() -> Goatherd { Goatherd {} }

// A herd has one errand at most, so a second only changes where it's going.
pub fn Goatherd.send(edit self, errand: Errand) {
  @is_rattling = true
  match @errands.find_where(other => other.breed == errand.breed) {
    some(k) => @errands[k] = errand
    none => @errands.push(errand)
  }
}

pub fn Goatherd.put_down_bucket(edit self) { @is_rattling = false }

pub fn Goatherd.is_followed_by(self, breed: Breed) -> Bool {
  @is_leading and @errands.first()?.breed == breed
}

pub fn Goatherd.step(edit self, edit herds: [Herd], seconds: F32) {
  errand = copy @errands.first() else return @walker.stand(seconds)
  edit herd = herds[Int(errand.breed)]
  if not @is_leading {
    @walker.walk_to(herd.camp, running_speed, seconds)
    @is_leading = @walker.distance_to(herd.camp) < earshot
    return
  }

  @walker.walk_to(errand.goal, leading_speed, seconds)
  herd.settle_at(@walker.at)

  // If another herd is waiting for her, this one goes the rest of the way by itself.
  has_arrived = @walker.distance_to(errand.goal) < 0.3 and not @is_rattling
  if has_arrived or @errands.size > 1 {
    herd.settle_at(errand.goal)
    _ = @errands.remove(0)
    @is_leading = false
  }
}
