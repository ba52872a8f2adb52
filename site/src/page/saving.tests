import ../life/career { career_after, market_of, world_of }
import ../life/ground { root_of }
import ../life/market { flock_with, largest_flock }
import ../life/world { run_for, send }
import ../rules/ledger { cleared_job }

test "a saved game reads back exactly, with its kids' sizes and its full stomachs" {
  var career = Career(), world = world_of(Career())
  expect decode(encode(career)) == career
  tree = root_of(world.plots_with(:apple)[0])
  expect world.wash_tree(tree)
  send(edit world, :guernsey, tree)
  send(edit world, :saanen, world.herd(:toggenburg).camp)
  world.give_up()

  var bitter_meals = 0
  for _ in 0..200 {
    run_for(edit world, 3)
    career.end_job(world)
    expect decode(encode(career)) == career
    bitter_meals += world.pasture.goats.sum(goat => goat.recent_meals.count(meal => meal.is_bitter))
  }

  expect bitter_meals > 0 and world.bodies.size == 36
  expect career.set_off(market_of(career)) and decode(encode(career)) == career
}

// It's on hill 2, having earned £530 and spent £80.
fn on_second_hill() -> Text {
  var career = career_after([cleared_job(530)], flock_with(2))
  var market = market_of(career)
  market.buy_pots(2)
  expect career.set_off(market)
  encode(career)
}

test "a saved game that's cut short anywhere can't be read" {
  text = on_second_hill()
  for size in 0..text.size by 7 { expect decode(text[..size]) is none }
}

test "a saved game that breaks a rule can't be read" {
  (right, wrong) = each(
    (`"pots":5`, `"pots":7`),
    (`"pots":5`, `"pots":0`),
    (`"name":"Hazel"`, `"name":"Mabel"`),
    (`"name":"Mabel","breed":"toggenburg"`, `"name":"Mabel","breed":"saanen"`),
    (`"mother":"Daisy"`, `"mother":"Button"`),
    (`"growth":0.5`, `"growth":1.5`),
    (`"hunger":40`, `"hunger":101`),
    (`"eaten":[0,0,0,0,0,0]`, `"eaten":[0,0,0,0,0,-1]`),
    (`"eaten":[0,0,0,0,0,0]`, `"eaten":[0,0,0,0,0,9000000000000000000]`),
    (`"unknown"`, `{"tried":101}`),
    (`"recent_meals":[]`, `"recent_meals":[{"food":"clover","is_bitter":false,"age":12}]`),
    (`"recent_meals":[]`, `"recent_meals":[{"food":"clover","is_bitter":true,"age":0}]`),
    (`"recent_meals":[]`, `"recent_meals":[{"food":"ragwort","is_bitter":true,"age":0}]`),
    (`"stars":2`, `"stars":4`),
    (`"pay":530`, `"pay":801`),
    (`"pay":530`, `"pay":79`),
    (`"goats":0`, `"goats":-1`),
    (`"pots":2}}`, `"pots":2}},{"purchase":{"goats":1,"pots":0}}`),
    (`"later_hill"`, `"between_jobs"`),
  )

  text = on_second_hill()
  expect decode(text) is not none and text.contains(right)
  expect decode(text.replace(right, wrong)) is none
}

test "a saved market can't have a herd under strength, or more than 36 goats" {
  text = encode(career_after([cleared_job(530)], largest_flock()))
  expect decode(text) is not none and decode(text.replace(`"bagot"`, `"saanen"`)) is none

  extra = json.encode(flock_with(0).members[0]).replace("Mabel", "Extra")
  expect decode(text.replace(`"members":[`, `"members":[` + extra + ",")) is none
}
