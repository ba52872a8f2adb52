// Turns the changes between one census and the next into news.
import ../life/breed { Breed }
import ../rules/food { Food }
import ./census { Census }

pub data Story { text: Text, is_bad: Bool = false }

// `habits` has the foods that each herd was last said to like.
pub type Reporter { last: Census, habits: Set<(Breed, Food)> = Set() }

// What's already so isn't news.
pub fn Reporter.new(census: Census) -> Reporter {
  var reporter = Reporter { last: census }
  _ = reporter.read(census)
  reporter
}

pub fn Reporter.read(edit self, census: Census) -> List<Story> {
  var stories = @changes_of_habit(census)
  if census.job.trees_lost() > @last.job.trees_lost() {
    stories.push(Story { text: "A young tree has been stripped, and has died.", is_bad: true })
  }

  for (kid, mother) in census.births[@last.births.size..] {
    stories.push(Story { text: "{kid} is born, with {mother}'s tastes." })
  }

  @last = census
  stories
}

// A habit is made by two thirds of a herd, and lasts until only a third keep it up. The gap keeps
// one wavering goat out of the news.
fn Reporter.changes_of_habit(edit self, census: Census) -> List<Story> {
  var stories = List<Story>()
  for herd in census.herds {
    for opinion in herd.opinions {
      (breed, food) = (herd.breed, opinion.food)
      is_harmful = food is :apple | :ragwort
      if not @habits.has((breed, food)) and opinion.fans * 3 >= herd.head_count * 2 {
        @habits.add((breed, food))
        stories.push(Story {
          text: "The {breed.label} have taken to {food.label}.",
          is_bad: is_harmful,
        })
      } else if @habits.has((breed, food)) and opinion.fans * 3 <= herd.head_count {
        _ = @habits.swap_remove((breed, food))
        stories.push(Story {
          text: "The {breed.label} have gone off {food.label}.",
          is_bad: not is_harmful,
        })
      }
    }
  }

  stories
}
