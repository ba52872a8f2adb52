fn curious_goat() -> Goat {
  Goat([:tried(50), :seen(3), :unknown, :unknown, :seen(1), :unknown], caution: 6)
}

// The goat eats these at once, and has fifteen seconds to think about it.
fn ideas_after_eating(foods: [Food]) -> List<Idea> {
  var goat = curious_goat(), ideas = List<Idea>()
  for food in foods {
    if goat.will_eat(food) { goat.swallow(food, food == :ragwort) }
  }

  for _ in 0..15 {
    before = copy goat
    _ = goat.digest()
    if after_digesting(before, goat) is some(idea) { ideas.push(idea) }
  }

  ideas
}

expect ideas_after_eating([:clover, :clover]) == []
expect ideas_after_eating([Food.bramble; 4]) == [:fond(:bramble)]
expect ideas_after_eating([:ragwort, :clover]) == [:queasy([:clover, :ragwort])]
expect after_watching(curious_goat(), :bramble, 3) == Idea.curious(:bramble, 3)
expect after_watching(curious_goat(), :clover, 3) is none
expect after_watching(curious_goat(), :ragwort, 3) is none
