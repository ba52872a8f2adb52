// This goat likes clover and brambles, has seen ragwort eaten, and knows nothing else.
fn bramble_eater() -> Goat {
  Goat([:tried(60), :tried(80), :unknown, :unknown, :seen(1), :unknown])
}

fn feed(edit goat: Goat, food: Food) {
  if not goat.will_eat(food) { panic("The goat refuses {food.label}.") }
  goat.swallow(food, food == :ragwort)
}

// Returns how many stomachaches there were.
fn digest_for(edit goat: Goat, seconds: Int) -> Int {
  var aches = 0
  for _ in 0..seconds {
    if goat.digest() { aches += 1 }
  }

  aches
}

test "a goat refuses an unknown plant until it's very hungry" {
  var goat = bramble_eater()
  _ = digest_for(edit goat, 19)
  expect goat.hunger == 78 and not goat.will_eat(:thistle)
  _ = digest_for(edit goat, 1)
  expect goat.will_eat(:thistle)
}

test "watching a companion opens a goat's mind to that plant alone" {
  var goat = bramble_eater()
  goat.watch(:thistle)
  expect goat.will_eat(:thistle) and not goat.will_eat(:apple)
}

test "a meal that sits well is liked more" {
  var goat = bramble_eater()
  feed(edit goat, :bramble)
  expect digest_for(edit goat, 12) == 0
  expect goat.taste(:bramble) == :tried(84) and goat.recent_meals.is_empty()
}

test "a stomachache blames the innocent brambles too, but not the clover that had settled" {
  var goat = bramble_eater()
  feed(edit goat, :clover)
  _ = digest_for(edit goat, 12)
  for food in [Food.bramble, :bramble, :ragwort] { feed(edit goat, food) }
  expect digest_for(edit goat, 4) == 0
  expect digest_for(edit goat, 20) == 1
  expect goat.taste(:ragwort) == :tried(-10)
  expect goat.taste(:bramble) == :tried(30)
  expect goat.taste(:clover) == :tried(62)
}

test "hunger doesn't overcome a dislike, nights wear it down, and company turns it into a liking" {
  var goat = Goat([Taste.tried(-20); food_count])
  _ = digest_for(edit goat, 60)
  expect not goat.will_eat(:clover)

  for _ in 0..100 { goat.watch(:bramble) }
  expect goat.taste(:bramble) == :tried(30)

  for liking in [-8, 0, 0] {
    goat.sleep()
    expect goat.taste(:clover) == :tried(liking) and not goat.will_eat(:clover)
  }

  goat.watch(:clover)
  expect goat.will_eat(:clover)
}

test "a kid has its mother's likings, but not her curiosity" {
  kid = bramble_eater().kid()
  expect kid.taste(:bramble) == :tried(80) and kid.taste(:ragwort) == :unknown
}

test "a bitter mouthful hurts in five seconds, even if morning comes first" {
  seconds_to_morning = each(0..=4)
  var goat = bramble_eater()
  feed(edit goat, :ragwort)
  expect digest_for(edit goat, seconds_to_morning) == 0
  goat.sleep()
  expect digest_for(edit goat, 4 - seconds_to_morning) == 0 and goat.digest()
  expect goat.taste(:ragwort) == :tried(-10) and goat.hunger == 47
}

test "a meal is blamed for a stomachache up to twelve seconds later, but not thirteen" {
  (seconds_apart, liking) = each((7, 55), (8, 84))
  var goat = bramble_eater()
  feed(edit goat, :bramble)
  _ = digest_for(edit goat, seconds_apart)
  feed(edit goat, :ragwort)
  expect digest_for(edit goat, 5) == 1 and goat.taste(:bramble) == :tried(liking)
}
