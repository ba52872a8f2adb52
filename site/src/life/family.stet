// Kids and their mothers.
import random { Rng }
import ../rules/goat { Goat }
import ./body { Body }

pub const most_goats = 36
pub const seconds_between_births = 45.0

// A mother has to be grown, well fed, and not still looking after her last kid.
pub spec fn may_bear(body: Body, bodies: [Body], goats: [Goat]) -> Bool {
  body.who.growth >= 1 and goats[body.id].hunger < 50 and every kid in bodies {
    if kid.who.mother == body.who.name { kid.who.growth >= 1 }
  }
}

pub fn choose_mother(bodies: [Body], goats: [Goat], edit rng: Rng) -> Body? {
  proved require every body in bodies { body.id < goats.size }
  claim (result is none)
    == (bodies.size >= 36 or not bodies.any(body => may_bear(body, bodies, goats)))
  claim if result is some(mother) {
    may_bear(mother, bodies, goats) and any body in bodies { identical(body, mother) }
  }

  if bodies.size >= most_goats { return none }
  rng.choice(bodies.filter(body => {
    body.who.is_grown()
      and goats[body.id].hunger < 50
      and bodies.all(kid => kid.who.is_grown() or kid.who.mother != body.who.name)
  }))
}

// A kid stays by its mother until it's grown.
pub fn guardian_of(kid: Body, bodies: [Body]) -> read Body? {
  if kid.who.is_grown() {
    none
  } else {
    bodies.first_where(body => kid.who.mother == body.who.name)
  }
}
