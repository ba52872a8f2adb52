import ../life/world { World }

// The first census, but with this many of the eight Saanens keen on brambles.
fn census_with(fans: Int) -> Census {
  var census = Census(World(1))
  census.herds[Int(Breed.saanen)].opinions[Int(Food.bramble)].fans = fans
  census
}

test "a herd's change of habit is told once, however it wavers" {
  var reporter = Reporter(census_with(0)), told = List<(Int, Story)>()
  for fans in [0, 5, 6, 5, 7, 3, 2, 3] {
    for story in reporter.read(census_with(fans)) { told.push((fans, story)) }
  }

  expect told == [
    (6, Story { text: "The Saanens have taken to brambles." }),
    (2, Story { text: "The Saanens have gone off brambles.", is_bad: true }),
  ]
}

test "a birth and a dead tree are each told once" {
  var census = census_with(0)
  var reporter = Reporter(census)
  census.births.push(("Button", "Mabel"))
  census.job.now.trees = 9
  expect reporter.read(census).map(story => story.text)
    == ["A young tree has been stripped, and has died.", "Button is born, with Mabel's tastes."]
  expect reporter.read(census).is_empty()
}

test "a new taste is bad news only if it's for apple leaves or ragwort" {
  var census = census_with(0)
  var reporter = Reporter(census)
  for edit opinion in census.herds[Int(Breed.saanen)].opinions { opinion.fans = 8 }
  expect reporter.read(census).filter(story => story.is_bad).map(story => story.text)
    == ["The Saanens have taken to ragwort.", "The Saanens have taken to apple leaves."]
}
