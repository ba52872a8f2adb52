// Where the goats are in relation to each other.
import ./body { Body }
import ./ground { inside_walls }

const elbow_room: F32 = 1.1

// A goat that has no plant in mind steps out of the others' way.
pub fn make_room(edit bodies: [Body], seconds: F32) {
  places = bodies.map(body => body.walker.at)
  for edit body in bodies {
    if body.plot_in_mind() is not none { continue }
    for place in places {
      away = places[body.id] - place
      push = away.normalize_or_zero() * (max(elbow_room - away.length(), 0) * seconds * 2)
      body.walker.at = inside_walls(body.walker.at + push)
    }
  }
}
