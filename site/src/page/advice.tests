import ../life/world { World }

test "the most pressing advice comes first" {
  var census = Census(World(1))
  expect advise(census, :toggenburg, false).text.ends_with("lead them to more brambles.")
  expect advise(census, :guernsey, false).text.contains("Keep them from the trees")

  census.herds[Int(Breed.bagot)].is_short_of_food = true
  expect advise(census, :saanen, false).text.starts_with("The Bagots are getting hungry.")

  census.herds[Int(Breed.guernsey)].very_hungry = 1
  expect advise(census, :saanen, false).text.starts_with("Some Guernseys are very hungry")

  census.tree_raiders = Breed.toggenburg
  expect advise(census, :saanen, false).is_urgent
  expect advise(census, :saanen, true).text.starts_with("Press a tree")

  census.pots_of_wash = 0
  expect advise(census, :saanen, false).text == "The Toggenburgs are eating a tree! Lead them away."

  census.job.now.brambles = 0
  expect advise(census, :saanen, true).text.starts_with("This job is over.")
}
