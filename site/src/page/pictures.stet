// Small pictures for the page, which are made of the same marks as the hillside's plants and goats.
import shading
import ../art/fair
import ../art/goats
import ../art/marks { Mark }
import ../art/weeds
import ../life/breed { Breed }
import ../rules/food { Food }

// The red, green and blue of a herd's own color, from 0 to 255, for style.css's --ribbon.
pub fn ribbon_of(breed: Breed) -> (F32, F32, F32) {
  color = goats.coat_of(breed).ribbon.to_srgb() * 255
  (color.r.round(), color.g.round(), color.b.round())
}

pub view FoodPicture(food: Food) {
  <svg class="food-picture" viewBox="-0.75 -1.25 1.5 1.4" aria-hidden="true">
    for k, mark in weeds.specimen(food, shading.Vec2.zero(), 1) key k { <Stroke mark={mark}/> }
  </svg>
}

pub view GoatPicture(breed: Breed) {
  <svg class="goat-picture" viewBox="-0.85 -1.7 1.9 1.8" aria-hidden="true">
    for k, mark in goats.portrait(breed) key k { <Stroke mark={mark}/> }
  </svg>
}

pub view FairPicture() {
  <svg
    class="fair-picture"
    viewBox="-40 -4.6 80 5"
    preserveAspectRatio="xMidYMax slice"
    aria-hidden="true"
  >
    <path d="M -40 -2 Q -30 -4 -19 -2.2 T 2 -2.4 T 22 -2 T 40 -2.6 V 1 H -40" fill="#a4c8b0"/>
    <path d="M -40 -1.4 Q -24 -0.6 -10 -1.4 T 14 -1.3 T 40 -1.4 V 1 H -40" fill="#86b455"/>
    for k, mark in fair.paint() key k { <Stroke mark={mark}/> }
  </svg>
}

view Stroke(mark: Mark) {
  color = mark.color.rgb().to_srgb() * 255
  (from, to) = (mark.from, mark.to)

  if mark.shape == :leaf {
    bulge = (to - from).normalize_or_zero().perpendicular() * (mark.from_radius * 2)
    (left, right) = (from.mix(to, 0.5) + bulge, from.mix(to, 0.5) - bulge)
    <path
      d="M {from.x} {from.y} Q {left.x} {left.y} {to.x} {to.y} Q {right.x} {right.y} {from.x} {from.y}"
      fill="rgb({color.r} {color.g} {color.b})"
    />
  } else if mark.shape == :limb {
    <path
      d="M {from.x} {from.y} L {to.x} {to.y}"
      stroke="rgb({color.r} {color.g} {color.b})"
      stroke-width={F64(mark.from_radius + mark.to_radius)}
      stroke-linecap="round"
    />
  }
}
