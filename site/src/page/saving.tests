import ../life/career { career_after, market_of, on_second_hill, world_of }
import ../life/ground { root_of }
import ../life/market { flock_with, largest_flock }
import ../life/world { run_for, send }
import ../rules/ledger { cleared_job }

test "a saved game reads back exactly, with its kids' sizes and its full stomachs" {
  var career = Career(), world = world_of(Career())
  expect decode(encode(career)) == career
  tree = world.plots_with(:apple)[0]
  expect world.wash_tree(tree)
  send(edit world, :guernsey, root_of(tree))
  send(edit world, :saanen, world.herd(:toggenburg).camp)
  world.give_up()

  var bitter_meals = 0
  for _ in 0..200 {
    run_for(edit world, 3)
    career.end_job(world)
    expect decode(encode(career)) == career
    bitter_meals += world.pasture.goats.sum(goat => goat.recent_meals.count(meal => meal.is_bitter))
  }

  expect bitter_meals > 0 and world.bodies.size == 36
  expect career.set_off(market_of(career)) and decode(encode(career)) == career
}

test "a saved game that's cut short anywhere can't be read" {
  text = encode(on_second_hill())
  for size in 0..text.size by 7 { expect decode(text[..size]) is none }
}

test "a saved game that breaks a rule can't be read" {
  (right, wrong) = each(
    (`"pots":5`, `"pots":7`),
    (`"pots":5`, `"pots":0`),
    (`"name":"Hazel"`, `"name":"Mabel"`),
    (`"name":"Mabel","breed":"toggenburg"`, `"name":"Mabel","breed":"saanen"`),
    (`"mother":"Daisy"`, `"mother":"Button"`),
    (`"growth":0.5`, `"growth":1.5`),
    (`"hunger":40`, `"hunger":101`),
    (`"eaten":[0,0,0,0,0,0]`, `"eaten":[0,0,0,0,0,-1]`),
    (`"eaten":[0,0,0,0,0,0]`, `"eaten":[0,0,0,0,0,9000000000000000000]`),
    (`"unknown"`, `{"tried":101}`),
    (`"recent_meals":[]`, `"recent_meals":[{"food":"clover","is_bitter":false,"age":12}]`),
    (`"recent_meals":[]`, `"recent_meals":[{"food":"clover","is_bitter":true,"age":0}]`),
    (`"recent_meals":[]`, `"recent_meals":[{"food":"ragwort","is_bitter":true,"age":0}]`),
    (`"stars":2`, `"stars":4`),
    (`"pay":490`, `"pay":801`),
    (`"pay":490`, `"pay":79`),
    (`"goats":0`, `"goats":-1`),
    (`"pots":2}}`, `"pots":2}},{"purchase":{"goats":1,"pots":0}}`),
    (`"later_hill"`, `"between_jobs"`),
  )

  text = encode(on_second_hill())
  expect decode(text) is not none and text.contains(right)
  expect decode(text.replace(right, wrong)) is none
}

test "a saved market can't have a herd under strength, or more than 36 goats" {
  text = encode(career_after([cleared_job(530)], largest_flock()))
  expect decode(text) is not none and decode(text.replace(`"bagot"`, `"saanen"`)) is none

  extra = json.encode(flock_with(0).members[0]).replace("Mabel", "Extra")
  expect decode(text.replace(`"members":[`, `"members":[` + extra + ",")) is none
}

// This is what the game wrote before goats could be renamed, at the market after hill 2.
pub const old_save: List<Text> = [
  `{"stamp":"5f1c","career":{"ledger":{"entries":[{"bill":{"pay":530,"stars":2}},{"purchase":{"goats":0,"pots":1}},{"bill":{"pay":-50,"stars":0}}]},"stage":{"between_jobs":{"members":[`,
  `{"name":"Mabel","breed":"toggenburg","growth":1,"goat":{"tastes":[{"tried":52},{"tried":82},"unknown","unknown",{"tried":-83},"unknown"],"eaten":[0,0,0,0,0,0],"recent_meals":[],"hunger":40,"caution":48}},`,
  `{"name":"Hazel","breed":"toggenburg","growth":1,"goat":{"tastes":[{"tried":56},{"tried":84},"unknown","unknown",{"tried":-73},"unknown"],"eaten":[0,0,0,0,0,0],"recent_meals":[],"hunger":40,"caution":11}},`,
  `{"name":"Nutmeg","breed":"toggenburg","growth":1,"goat":{"tastes":[{"tried":44},{"tried":82},"unknown","unknown",{"tried":-79},"unknown"],"eaten":[0,0,0,0,0,0],"recent_meals":[],"hunger":40,"caution":36}},`,
  `{"name":"Truffle","breed":"toggenburg","growth":1,"goat":{"tastes":[{"tried":54},{"tried":73},"unknown","unknown",{"tried":-93},"unknown"],"eaten":[0,0,0,0,0,0],"recent_meals":[],"hunger":40,"caution":24}},`,
  `{"name":"Daisy","breed":"saanen","growth":1,"goat":{"tastes":[{"tried":42},"unknown","unknown","unknown","unknown","unknown"],"eaten":[0,0,0,0,0,0],"recent_meals":[],"hunger":40,"caution":29}},`,
  `{"name":"Pearl","breed":"saanen","growth":1,"goat":{"tastes":[{"tried":40},"unknown","unknown","unknown","unknown","unknown"],"eaten":[0,0,0,0,0,0],"recent_meals":[],"hunger":40,"caution":41}},`,
  `{"name":"Snowdrop","breed":"saanen","growth":1,"goat":{"tastes":[{"tried":60},"unknown","unknown","unknown","unknown","unknown"],"eaten":[0,0,0,0,0,0],"recent_meals":[],"hunger":40,"caution":9}},`,
  `{"name":"Blanche","breed":"saanen","growth":1,"goat":{"tastes":[{"tried":40},"unknown","unknown","unknown","unknown","unknown"],"eaten":[0,0,0,0,0,0],"recent_meals":[],"hunger":40,"caution":31}},`,
  `{"name":"Ivy","breed":"saanen","growth":1,"goat":{"tastes":[{"tried":37},"unknown","unknown","unknown","unknown","unknown"],"eaten":[0,0,0,0,0,0],"recent_meals":[],"hunger":40,"caution":48}},`,
  `{"name":"Dora","breed":"saanen","growth":1,"goat":{"tastes":[{"tried":49},"unknown","unknown","unknown","unknown","unknown"],"eaten":[0,0,0,0,0,0],"recent_meals":[],"hunger":40,"caution":46}},`,
  `{"name":"Tilly","breed":"saanen","growth":1,"goat":{"tastes":[{"tried":65},"unknown","unknown","unknown","unknown","unknown"],"eaten":[0,0,0,0,0,0],"recent_meals":[],"hunger":40,"caution":44}},`,
  `{"name":"Marge","breed":"saanen","growth":1,"goat":{"tastes":[{"tried":53},"unknown","unknown","unknown","unknown","unknown"],"eaten":[0,0,0,0,0,0],"recent_meals":[],"hunger":40,"caution":38}},`,
  `{"name":"Magpie","breed":"bagot","growth":1,"goat":{"tastes":[{"tried":56},"unknown",{"tried":80},{"tried":57},{"tried":5},"unknown"],"eaten":[0,0,0,0,0,0],"recent_meals":[],"hunger":40,"caution":18}},`,
  `{"name":"Domino","breed":"bagot","growth":1,"goat":{"tastes":[{"tried":50},"unknown",{"tried":93},{"tried":55},{"tried":24},"unknown"],"eaten":[0,0,0,0,0,0],"recent_meals":[],"hunger":40,"caution":21}},`,
  `{"name":"Sloe","breed":"bagot","growth":1,"goat":{"tastes":[{"tried":44},"unknown",{"tried":78},{"tried":62},{"tried":21},"unknown"],"eaten":[0,0,0,0,0,0],"recent_meals":[],"hunger":40,"caution":20}},`,
  `{"name":"Inky","breed":"bagot","growth":1,"goat":{"tastes":[{"tried":63},"unknown",{"tried":92},{"tried":66},{"tried":33},"unknown"],"eaten":[0,0,0,0,0,0],"recent_meals":[],"hunger":40,"caution":40}},`,
  `{"name":"Juniper","breed":"bagot","growth":1,"goat":{"tastes":[{"tried":49},"unknown",{"tried":86},{"tried":40},{"tried":7},"unknown"],"eaten":[0,0,0,0,0,0],"recent_meals":[],"hunger":40,"caution":45}},`,
  `{"name":"Honey","breed":"guernsey","growth":1,"goat":{"tastes":[{"tried":65},{"tried":55},"unknown","unknown","unknown",{"tried":81}],"eaten":[0,0,0,0,0,0],"recent_meals":[],"hunger":40,"caution":27}},`,
  `{"name":"Pippin","breed":"guernsey","growth":1,"goat":{"tastes":[{"tried":58},{"tried":50},"unknown","unknown","unknown",{"tried":62}],"eaten":[0,0,0,0,0,0],"recent_meals":[],"hunger":40,"caution":12}},`,
  `{"name":"Saffron","breed":"guernsey","growth":1,"goat":{"tastes":[{"tried":51},{"tried":50},"unknown","unknown","unknown",{"tried":64}],"eaten":[0,0,0,0,0,0],"recent_meals":[],"hunger":40,"caution":41}},`,
  `{"name":"Biscuit","breed":"guernsey","growth":1,"goat":{"tastes":[{"tried":60},{"tried":68},"unknown","unknown","unknown",{"tried":84}],"eaten":[0,0,0,0,0,0],"recent_meals":[],"hunger":40,"caution":28}},`,
  `{"name":"Marigold","breed":"guernsey","growth":1,"goat":{"tastes":[{"tried":52},{"tried":70},"unknown","unknown","unknown",{"tried":74}],"eaten":[0,0,0,0,0,0],"recent_meals":[],"hunger":40,"caution":31}},`,
  `{"name":"Toffee","breed":"guernsey","growth":1,"goat":{"tastes":[{"tried":49},{"tried":73},"unknown","unknown","unknown",{"tried":85}],"eaten":[0,0,0,0,0,0],"recent_meals":[],"hunger":40,"caution":30}}],"pots":5}}}}`,
]

test "a game that was saved before goats could be renamed reads as it was written" {
  career = decode(old_save.join("")) else panic("It can't be read.")
  expect encode(career, stamp: "5f1c") == old_save.join("")
}

test "a renamed goat is saved with both of her names" {
  var career = Career(), world = world_of(Career())
  name = each("Queenie", "Zoë 🐐", `"a\b"`)
  expect world.rename(0, name) is none
  world.give_up()
  career.end_job(world)
  mabel = market_of(decode(encode(career)) else panic("It can't be read.")).lots[0].member
  expect mabel.who.name == name and mabel.who.birth_name == "Mabel"
}
