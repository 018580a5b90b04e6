import shading { vec2 }
import ../lens { Lens }
import ../thread { Point }

test "a chosen thread is solid from end to end, and thick and colored only on the scent" {
  var thread = Thread()
  for k, thrill in [F32(0), 0, 0.9, 1, 0.1] {
    thread.add(Point { at: vec2(F32(k) * 8, 0), thrill })
  }

  scene = Scene { lens: Lens(vec2(960, 540), zoom: each(F32(1), 12)), time: 0, lag: 0 }
  lines = chosen(thread, srgb(0xff0000), scene)[4..]
  expect lines.map(line => (line.from.x, line.to.x)) == [(0, 8), (8, 16), (16, 24), (24, 32)]
  expect lines.all(line => line.color.a == 1 and line.radius > scene.lens.pixel * 0.75)
  expect lines.map(line => line.color.g < 0.1) == [false, true, true, false]
  expect lines[1].radius > lines[0].radius * 2
}
