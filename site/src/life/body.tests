import random
import ../rules/plant { bare }
import ../rules/plots { plot_count }

test "a stomachache's bubble lasts its three seconds, even if a companion makes the goat curious" {
  who = Identity { name: "Mabel", breed: :saanen }
  var body = Body { id: 0, who, walker: Walker { at: vec2(9, 9) } }
  var pasture = Pasture(List.filled(plot_count, bare)), rng = random.new(1)
  body.think(:queasy([:ragwort]))
  for _ in 0..30 {
    body.think(:curious(:bramble, 1))
    expect body.thought?.idea == Idea.queasy([:ragwort])
    _ = body.act(edit pasture, edit rng, 0.1)
  }

  for _ in 0..3 { _ = body.act(edit pasture, edit rng, 0.1) }
  body.think(:curious(:bramble, 1))
  expect body.thought?.idea == Idea.curious(:bramble, 1)
}
