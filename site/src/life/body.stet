// Where a goat is and what it's doing. Its tastes and its stomach are in the Pasture, under the
// same `id`.
import random { Rng }
import shading { Vec2, direction, mix, vec2 }
import ../rules/food { Food }
import ../rules/pasture { Pasture }
import ../rules/plots { Plot }
import ./appetite { most_tempting }
import ./ground { between, inside_walls, root_of, somewhere_near }
import ./herd { Herd }
import ./identity { Identity }
import ./thought { Idea, Thought, thought_seconds }
import ./walker { Walker }

const walking_speed: F32 = 2.1
const trotting_speed: F32 = 5.2
const seconds_to_grow_up: F32 = 200
const seconds_per_bite: F32 = 0.5

// A goat lies down to chew the cud once its hunger is this low.
const well_fed = 6

pub type Activity =
  | looking_around
  | strolling(to: Vec2)
  | trotting(to: Vec2)
  | approaching(plot: Plot)
  | eating(plot: Plot, bites_left: Int)
  | resting
  | aching

// `patience` is the number of seconds until it next does something. `stoop` and `slump` ease up to
// 1.0 as it puts its head down and as it lies down.
pub data Body {
  id: Size,
  who: Identity,
  walker: Walker,
  activity: Activity = :looking_around,
  patience: F32 = 0,
  stoop: F32 = 0,
  slump: F32 = 0,
  thought: Thought? = none,
}

// The plot that it's eating from, or is on its way to.
pub fn Body.plot_in_mind(self) -> Plot? {
  match @activity {
    :approaching(plot) | :eating(plot, _) => plot
    else => none
  }
}

pub fn Body.begin(edit self, activity: Activity, patience: F32) {
  (@activity, @patience) = (activity, patience)
}

// A stomachache's bubble is the player's only sight of what was blamed, so it isn't interrupted.
pub fn Body.think(edit self, idea: Idea?) {
  new_idea = idea else return
  if @thought?.idea is some(:queasy(_)) and new_idea is not :queasy(_) { return }
  @thought = Thought { idea: new_idea }
}

// It looks for food `near` a place. `taken` has the plots that other goats have in mind.
pub fn Body.decide(
  edit self,
  herd: Herd,
  near: Vec2,
  taken: [Plot],
  pasture: Pasture,
  edit rng: Rng,
) {
  if @walker.distance_to(herd.camp) > herd.range().radius + 1.5 { return @hurry_to(herd.camp) }

  goat = pasture.goats[@id]
  if goat.hunger <= well_fed { return @begin(:resting, between(edit rng, 3, 7)) }

  if most_tempting(goat, near, herd.range(), taken, pasture.plants, edit rng) is some(plot) {
    return @begin(:approaching(plot), 8)
  }

  @begin(:strolling(inside_walls(somewhere_near(edit rng, herd.camp, 2.5))), 4)
}

// Each goat has its own place in the crowd. One that has a stomachache isn't going anywhere.
pub fn Body.hurry_to(edit self, middle: Vec2) {
  if @activity == :aching { return }
  place = middle + direction(F32(@id) * 2.4) * (1.4 + shading.random(@id) * 1.3)
  @begin(:trotting(inside_walls(place)), 2)
}

pub fn Body.is_undecided(self) -> Bool { @activity == :looking_around and @patience <= 0 }

// Returns the food that it took a mouthful of, if any.
pub fn Body.act(edit self, edit pasture: Pasture, edit rng: Rng, seconds: F32) -> Food? {
  @patience -= seconds
  @who.growth = min(@who.growth + seconds / seconds_to_grow_up, 1)

  // A tree may have been washed, or eaten down, since the goat chose it.
  if @plot_in_mind() is some(plot) and pasture.plants[plot].is_spared() {
    @begin(:looking_around, 0)
  }

  var mouthful: Food? = none
  match @activity {
    :strolling(to) => @go_to(to, walking_speed * 0.7, seconds)
    :trotting(to) => @go_to(to, trotting_speed, seconds)
    :approaching(plot) => @approach(plot, edit rng, seconds)
    :eating(plot, bites_left) => mouthful = @eat(plot, bites_left, edit pasture, seconds)
    :looking_around | :resting | :aching => @walker.stand(seconds)
  }

  if @patience <= 0 and @activity != :looking_around {
    @begin(:looking_around, between(edit rng, 0.1, 0.7))
  }

  @ease_posture(seconds)
  @age_thought(seconds)
  mouthful
}

fn Body.go_to(edit self, place: Vec2, speed: F32, seconds: F32) {
  @walker.walk_to(place, speed, seconds)
  if @walker.distance_to(place) < 0.4 { @patience = 0 }
}

// It stops short on its own side of the plant, so that its mouth is over it.
fn Body.approach(edit self, plot: Plot, edit rng: Rng, seconds: F32) {
  root = root_of(plot)
  own_place = shading.random(@id + plot) * 0.9 - 0.3
  spot = inside_walls(root + vec2(if @walker.at.x < root.x { -0.7 } else { 0.7 }, own_place))
  @walker.walk_to(spot, walking_speed, seconds)
  if @walker.distance_to(spot) < 0.25 { @begin(:eating(plot, rng.between(3, 6)), seconds_per_bite) }
}

fn Body.eat(edit self, plot: Plot, bites_left: Int, edit pasture: Pasture, seconds: F32) -> Food? {
  @walker.stand(seconds)
  @walker.turn_to(root_of(plot), seconds)
  if @patience > 0 { return none }

  food = pasture.plants[plot].food
  is_new = not pasture.goats[@id].taste(food).is_familiar()
  if not pasture.bite(@id, plot) { return none }
  if is_new { @think(:sampling(food)) }

  // A first taste is only a nibble.
  if bites_left > 1 and pasture.plants[plot].can_be_eaten() and pasture.goats[@id].hunger > 0 {
    @begin(:eating(plot, if is_new { 1 } else { bites_left - 1 }), seconds_per_bite)
  }

  food
}

fn Body.age_thought(edit self, seconds: F32) {
  if edit @thought is some(thought) { thought.age += seconds }
  if (@thought?.age else 0) > thought_seconds { @thought = none }
}

fn Body.ease_posture(edit self, seconds: F32) {
  @stoop = mix(@stoop, if @activity is :eating(_, _) { 1 } else { 0 }, min(seconds * 7, 1))
  @slump = mix(@slump, if @activity is :resting | :aching { 1 } else { 0 }, min(seconds * 4, 1))
}
