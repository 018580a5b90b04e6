// Draws the valley, from the ground up. All that's kept on the GPU is here, and can be made again
// from the valley if the browser takes its GPU away.
import browser
import gpu
import graphics { Frame }
import shading { white }
import ../rock { Rock }
import ../valley { TeamId, Valley }
import ../world { World }
import ./blizzard { Blizzard }
import ./lodges { Village }
import ./night { Night }
import ./ribbons { Ribbon }
import ./scene { Scene }
import ./teams { Sketch }
import ./threads

// The last few teams are circled, so that a person can find them and see which smell they need.
const most_stragglers = 16

// By day, this many of a thread's points are drawn: the last minute's, or the last six seconds'.
const followed_points = 120
const usual_points = 12

// A team isn't drawn once its stern is this near to the middle of its lodge, since the roof hides
// it.
const hearth_reach: F32 = 8

// `tick` is the valley's tick that the GPU was last told about, and `time` is the last frame's.
pub type Picture {
  rocks: gpu.Buffer<Rock>,
  snow: Blizzard,
  ribbons: List<Ribbon> = [],
  night: Night? = none,
  tick: Int? = none,
  time: F32,
}

pub fn Picture.new(valley: Valley) -> Picture {
  Picture {
    rocks: gpu.Buffer.of(valley.land.rocks),
    snow: Blizzard(valley.wind),
    time: valley.time(),
  }
}

pub fn Picture.draw(edit self, canvas: HTMLCanvasElement, world: World) {
  valley = world.valley
  scene = world.scene()
  if @tick != valley.tick { @catch_up(valley) }
  @snow.blow(max(scene.time - @time, 0), scene)
  @time = scene.time

  village = Village(valley, scene)
  var frame = Frame(canvas)
  wash = ribbons.render_wash(edit frame, @ribbons, world.vividness, scene)
  frame.render_to_screen(white, (edit pass) => {
    pass.camera = scene.lens.camera()
    if @night is some(night) {
      night.draw(edit pass, @rocks, world.chosen() is not none, scene)
    }

    if scene.calm < 1 { blizzard.draw_whiteout(edit pass, @rocks, scene) }
    @snow.draw(edit pass, scene)
    village.draw_yards(edit pass, scene)
    pass.fill_with_alpha(:premultiplied, pixel => pixel.sample(wash, pixel.uv))
    for ribbon in @ribbons {
      ribbon.draw(edit pass, world.vividness.of(ribbon.smell), scene)
    }

    sketch_teams(valley, world.followed(), world.chosen(), scene).draw(edit pass, scene)
    village.draw_roofs(edit pass, scene)
  })
}

fn Picture.catch_up(edit self, valley: Valley) {
  @tick = valley.tick
  if @night is none and valley.calm() > 0 { @night = Night(valley) }
  @snow.follow(valley.wind)
  @ribbons = valley.households.map(household => Ribbon(household))
}

fn sketch_teams(valley: Valley, followed: TeamId?, chosen: TeamId?, scene: Scene) -> Sketch {
  var sketch = Sketch()
  are_few_left = valley.teams_out() <= most_stragglers
  for household in valley.households {
    (color, lodge) = (household.smell.color(), valley.land.lodge(household.smell))
    for number, team in household.teams {
      is_indoors = (team.stern() - lodge).length() < hearth_reach
      if not is_indoors { sketch.add(team, color, scene) }
      if household.kitchen.is_home[number] { continue }

      length = if followed == TeamId { smell: household.smell, number } {
        followed_points
      } else {
        usual_points
      }

      sketch.add_thread(threads.fresh(household.threads[number], team, color, length, scene))
      if are_few_left { sketch.circle(team, color, scene) }
    }
  }

  if chosen is some(id) {
    sketch.add_thread(threads.chosen(valley.thread(id), id.smell.color(), scene))
  }

  sketch
}
