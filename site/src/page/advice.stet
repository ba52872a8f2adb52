// One line that says what most needs the player's attention.
import ../life/breed { Breed }
import ./census { Census }

pub data Advice { text: Text, is_urgent: Bool = false }

pub fn advise(census: Census, chosen: Breed, is_washing: Bool) -> Advice {
  if census.job.outcome() is not none {
    return Advice {
      text: "This job is over. The goats are still learning, and will take it all to the next hill.",
    }
  }

  if is_washing {
    return Advice {
      text: "Press a tree to paint it. Goats that eat from it will blame all their recent meals.",
    }
  }

  if census.tree_raiders is some(breed) {
    remedy = if census.pots_of_wash > 0 { "Lead them away, or wash it." } else { "Lead them away." }
    return Advice { text: "The {breed.label} are eating a tree! {remedy}", is_urgent: true }
  }

  if census.herds.first_where(herd => herd.very_hungry > 0) is some(herd) {
    return Advice {
      text: "Some {herd.breed.label} are very hungry, and will sample anything, even a tree.",
    }
  }

  if census.herds.first_where(herd => herd.is_short_of_food) is some(herd) {
    return Advice {
      text: "The {herd.breed.label} are getting hungry. Lead them to something that they like.",
    }
  }

  Advice { text: "{chosen.upbringing} {next_step(census, chosen)}" }
}

fn next_step(census: Census, chosen: Breed) -> Text {
  herd = census.herd(chosen)
  if herd.fans_of(:apple) > 0 {
    return "Keep them from the trees, and mind who sees them eat."
  }

  if herd.fans_of(:bramble) * 2 > herd.head_count {
    return "Press the hill to lead them to more brambles."
  }

  teachers = census.herds.first_where(
    other => other.breed != chosen and other.is_on_hill and other.fans_of(:bramble) > 0
  ) else return "Press the hill to lead them there."
  "Press the hill beside the {teachers.breed.label}, and they'll learn by watching."
}
