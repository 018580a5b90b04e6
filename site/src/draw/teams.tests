import shading { vec2 }
import ../lens { Lens }
import ../mind { Mind }
import ../team { Senses, Whiff }

test "the color runs back along the harness, and each tail goes up as it arrives" {
  (red, level) = (srgb(0xff0000), vec2(0, 0))
  senses = Senses {
    whiff: Whiff { side: :left, age: 5 },
    air: vec2(70, 0),
    slope: level,
    bank: level,
  }

  var runner = Team(Mind(:steady, :left, 100), vec2(800, 450), vec2(0, 1))
  for colored in [1, 3, 5] {
    for _ in 0..4 { runner.run(senses) }
    var sketch = Sketch()
    sketch.add(runner, red, Scene { lens: Lens(vec2(160, 90)), time: 0, lag: 0 })
    expect sketch.dogs.size == 5 and sketch.sleds[0].color.g > 0.1
    for place, dog in sketch.dogs {
      expect (dog.coat.g < 0.1) == (place < colored) and (dog.tail > 0.5) == (place < colored)
    }
  }
}
