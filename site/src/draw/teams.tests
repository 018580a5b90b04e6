import shading { vec2 }
import ../lens { Lens }
import ../mind { Mind }
import ../team { Senses, Whiff }

test "the color runs back along the harness, and each tail goes up as it arrives" {
  (red, level) = (srgb(0xff0000), vec2(0, 0))
  senses = Senses {
    whiff: Whiff { side: :left, age: 5 },
    air: vec2(70, 0),
    slope: level,
    bank: level,
  }

  var runner = Team(Mind(:steady, :left, 100), vec2(800, 450), vec2(0, 1))
  for colored in [1, 3, 5] {
    for _ in 0..4 { runner.run(senses) }
    var sketch = Sketch()
    sketch.add(runner, red, Scene { lens: Lens(vec2(160, 90)), time: 0, lag: 0 })
    expect sketch.dogs.size == 5 and sketch.sleds[0].color.g > 0.1
    for place, dog in sketch.dogs {
      expect (dog.coat.g < 0.1) == (place < colored) and (dog.tail > 0.5) == (place < colored)
    }
  }
}

// Every claim about smelling and doors takes `Team.nose` on trust.
test "a leader smells with the nose that's drawn" {
  heading = shading.direction(F32(each(0..6)))
  runner = Team(Mind(:steady, :left, 100), vec2(800, 450), heading)
  scene = Scene { lens: Lens(vec2(1600, 900), zoom: 12), time: 0, lag: 0 }
  var sketch = Sketch()
  sketch.add(runner, white, scene)
  leader = sketch.dogs[0]
  expect color_of(leader, runner.nose() - heading * 0.05, scene).a > 0.9
  expect color_of(leader, runner.nose() + heading * 0.3, scene).a == 0
}

// The claim about rocks and walls takes `Team.places` on trust.
test "the places that are kept off the rocks are where the dogs and the sled are drawn" {
  level = vec2(0, 0)
  var runner = Team(Mind(:steady, :left, 100), vec2(800, 450), vec2(0, -1)), sketch = Sketch()
  for _ in 0..25 {
    runner.run(Senses { whiff: none, air: vec2(70, 0), slope: level, bank: level })
  }

  sketch.add(runner, white, Scene { lens: Lens(vec2(160, 90)), time: 0, lag: 0 })
  sled = sketch.sleds[0]
  ends = [F32(2.7), -2.7].map(along => sled.at + sled.heading * along)
  drawn = sketch.dogs.map(dog => dog.at) + ends
  expect drawn.size == runner.places().size
  for k, at in runner.places() { expect (at - drawn[k]).length() < 0.001 }
}

fn color_of(dog: Dog, place: Vec2, scene: Scene) -> shading.Rgba {
  quad = dog.quad()
  offset = place - quad.center
  (along, across) = (offset.dot(quad.across), offset.dot(quad.down))
  uv = vec2(along / quad.across.length_squared(), across / quad.down.length_squared()) / 2 + 0.5
  dog.color_at(uv, scene)
}
