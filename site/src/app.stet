// The page: it moves the world on by the time that has passed, and draws it on each frame.
import browser
import page
import shading { vec2 }
import worker
import widgets/tooltips { Tooltips }
import ./address
import ./compass { Compass }
import ./controls
import ./frames
import ./household { Household }
import ./kitchen { Kitchen }
import ./logbook { Logbook }
import ./panels { Heading, Kitchens, LeaderCard }
import ./pointers { Mark, Pointers }
import ./report { Report }
import ./screen { Easel }
import ./team { Team }
import ./toolbar { Toolbar }
import ./valley
import ./world { World }

// The rules of steering and of doors are claimed of `drive_teams`, so nothing may go round it once
// a story has begun.
claim never uses Team.new except [valley.Valley.new]
claim never uses Team.run except [Household.drive_teams]
claim never uses Team.go_indoors except [Household.drive_teams]
claim never uses Team.give_way except [Household.drive_teams]
claim never uses Team.moved_back except [Household.drive_teams]
claim never uses Kitchen.welcome except [Household.drive_teams, valley.Valley.new]

// No tick goes unrecorded.
claim never uses valley.Valley.step except [Logbook.play_tick]

var canvas: HTMLCanvasElement? = none
var news: Report? = none
var bearings: Compass? = none
var is_following_closely = false
var left_alone: Logbook? = none

task play {
  run while @canvas is some(canvas)
  restart on address.seed, address.out, address.only, address.returns

  var world = World(address.seed, out: address.out, only: address.only), easel = Easel()
  forget_last_story(world)

  var stopwatch = await frames.start_stopwatch()
  loop {
    seconds = await stopwatch.next_frame()
    wishes = controls.take_wishes(seconds)

    // Without a GPU, the storm waits where it is, and what's asked for meanwhile is dropped.
    if screen.has_gpu != true { continue }

    fit_to_window(edit world)
    for wish in wishes { world.grant(wish) }
    world.advance(seconds, speed: toolbar.speed)
    publish(world)
    screen.draw(edit easel, canvas, world)
  }
}

// Nothing of the last story is kept, even until the new one's first frame.
fn forget_last_story(opening: World) {
  (@left_alone, @bearings) = (none, none)
  if @news is not none { @news = opening.report() }
  controls.forget_wishes()
}

fn fit_to_window(edit world: World) {
  (width, height) = Window.size()
  headroom = page.rect(".headroom") else panic("it's drawn with the canvas")
  world.resize(
    vec2(F32(width), F32(height)),
    headroom: vec2(F32(headroom.width), F32(headroom.height)),
  )
}

// Gives the views all that they show of the world.
fn publish(world: World) {
  latest = world.report(left_alone: @left_alone)
  if @news != latest { @news = latest }
  @bearings = world.compass()
  @is_following_closely = world.is_following_closely()
}

// This waits until everyone is home, so that it takes nothing from the storm. It tries again if the
// worker's script couldn't be fetched.
task compare {
  run while @news?.is_comparing == true

  (storm, teams, smell) = (address.seed, address.out, address.only)
  while @left_alone is none {
    @left_alone = await worker.run(() => logbook.left_alone(storm, teams, smell))
    await sleep(2s)
  }
}

view Page() {
  <main
    class={if @news?.is_night == true { "dark" } else { "light" }}
    class.close-up={@is_following_closely}
    on.keydown={
      controls.press_key(event)
      toolbar.press_key(event)
    }
    on.keyup={controls.release_key(event)}
    on.mount={controls.hear_fingers_off_picture(element)}
    on.pointermove={controls.move(event)}
    on.pointerup={controls.lift(event)}
    on.pointercancel={controls.cancel(event)}
    on.wheel={controls.turn_wheel(event)}
  >
    // The empty handler keeps a drag on the picture when it passes over a button or out of the
    // window.
    <canvas
      role="img"
      aria-label="A blizzard from above. Ribbons of colored scent stream from a hidden village, and sled teams follow them home."
      on.mount={@canvas = element}
      on.pointerdown={controls.press(event)}
      on.pointermove={}
    ></canvas>
    <div class="headroom"></div>
    if @bearings is some(bearings) { <Mark compass={bearings}/> }
    if @news is some(news) {
      <Heading news={news}/>
      if news.leader is some(leader) { <LeaderCard leader={leader}/> }
      <footer>
        <Kitchens tallies={news.tallies} is_everyone_home={news.is_everyone_home}/>
        <Toolbar/>
      </footer>
    }
    if @bearings is some(bearings) { <Pointers compass={bearings}/> }
    <Tooltips/>
    if screen.has_gpu == false {
      <p class="no-gpu" role="alert">"This page needs a browser that has WebGPU."</p>
    }
  </main>
}
