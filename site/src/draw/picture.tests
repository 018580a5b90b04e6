import shading { vec2 }
import ../lens { Lens }

test "the last sixteen teams are circled in the colors that they need, and no others" {
  set_time_limit(2m)
  out = each(17, 16, 0)
  valley = Valley(1, out: out)
  sketch = sketch_teams(valley, none, none, Scene { lens: Lens(vec2(160, 90)), time: 0, lag: 0 })
  expect sketch.rings.size == if out == 16 { 32 } else { 0 }
  for id in valley.ids_out() {
    own = sketch.rings.count(
      ring => ring.at == valley.team(id).middle() and ring.color == id.smell.color()
    )
    expect own == if out == 16 { 2 } else { 0 }
  }
}
