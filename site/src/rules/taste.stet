// What one goat believes about one food.
import json { Json }

pub const least_liking = -100
pub const most_liking = 100
pub const most_sightings = 60

// A goat starts out mildly in favor of whatever it has just sampled.
pub const first_impression = 15

// Company alone can talk a goat round this far. Any more has to come from its own digestion.
pub const most_liking_by_example = 30

pub type Liking = Int where least_liking <= it <= most_liking
pub type Sightings = Int where 1 <= it <= most_sightings

// A food is unfamiliar until it's been `tried`. `seen` counts the mouthfuls of it that the goat has
// watched its companions take.
pub type Taste = unknown | seen(Sightings) | tried(Liking)

pub Taste is Json

// An unfamiliar food is neither liked nor disliked.
pub fn Taste.liking(self) -> Liking {
  claim if self is :tried(liking) { result == liking } else { result == 0 }

  if self is :tried(liking) { liking } else { 0 }
}

pub fn Taste.is_familiar(self) -> Bool {
  claim result == (self is not :unknown and self is not :seen(_))

  self is :tried(_)
}

pub fn Taste.is_liked(self) -> Bool { @liking() > 0 }

pub fn Taste.after_tasting(self) -> Taste {
  if @is_familiar() { self } else { :tried(first_impression) }
}

pub fn Taste.after_watching(self) -> Taste {
  // Watching makes a goat curious, but only eating makes a food familiar.
  claim result is not :unknown and result.is_familiar() == @is_familiar()
  claim result.liking() >= @liking()

  // A dislike fades in company.
  claim if self is :tried(liking) and liking <= 0 { result.liking() > liking }

  match self {
    :unknown => :seen(1)
    :seen(times) => :seen(min(times + 1, most_sightings))
    :tried(liking) if liking < most_liking_by_example => :tried(liking + 1)
    :tried(_) => self
  }
}

// Only a food that's been tried has a liking to change.
pub fn Taste.changed_by(self, change: Int) -> Taste {
  :tried(liking) = self else return self
  :tried((liking + change).clamp(least_liking, most_liking))
}
