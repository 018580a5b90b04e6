// The page: it moves the world on by the time that has passed, and draws it on each frame.
import browser
import gpu
import graphics
import page
import router
import shading { vec2 }
import worker
import widgets/tooltips { Tooltips }
import ./compass { Compass }
import ./controls
import ./draw/picture { Picture }
import ./household { Household }
import ./kitchen { Kitchen }
import ./logbook { Logbook }
import ./panels { Heading, Kitchens, LeaderCard }
import ./pointers { Mark, Pointers }
import ./report { Report }
import ./smell { Smell }
import ./team { Team }
import ./toolbar { Toolbar }
import ./valley
import ./world { World }

// The rules of steering and of doors are claimed of `drive_teams`, so nothing may go round it once
// a story has begun.
claim never uses Team.new except [valley.Valley.new]
claim never uses Team.run except [Household.drive_teams]
claim never uses Team.go_indoors except [Household.drive_teams]
claim never uses Team.give_way except [Household.drive_teams]
claim never uses Team.moved_back except [Household.drive_teams]
claim never uses Kitchen.welcome except [Household.drive_teams, valley.Valley.new]

// No tick goes unrecorded.
claim never uses valley.Valley.step except [Logbook.play_tick]

// A hidden tab gets no frames, so a gap between two counts for no more than this many seconds.
const longest_frame = 0.1

var screen: HTMLCanvasElement? = none
var has_gpu: Bool? = none
var news: Report? = none
var bearings: Compass? = none
var is_following_closely = false
var left_alone: Logbook? = none

// A picture is lost with its GPU. These are counted, since a hidden tab has no frame in which to
// see that one has gone before the next has come.
var gpus_lost = 0

// How often Back or Forward has come to this page, since it was loaded.
var returns = 0

live seed = read_number(router.query("seed") else "") else 1
live out = read_number(router.query("out") else "") else valley.team_count
live only = Smell.from_address(router.query("kitchen") else "")

fn read_number(text: Str) -> u32? { u32.of(try text.to_int()) }

// A browser may take its GPU away, as after a long sleep, and then have none for a while.
task find_gpu {
  loop {
    @has_gpu = await gpu.start()
    if @has_gpu == true {
      await gpu.lost()
      @has_gpu = none
      @gpus_lost += 1
    }

    await sleep(2s)
  }
}

// A browser may keep a page that's left, frozen, and show it again. And two addresses may give the
// same story.
task count_returns {
  window.on_pageshow(event => if event.persisted { @returns += 1 })
  window.on_popstate(_ => @returns += 1)
}

// Without a GPU, the storm waits where it is.
task play {
  run while @screen is some(canvas)
  restart on @seed, @out, @only, @returns

  var world = World(@seed, out: @out, only: @only)
  var picture: Picture? = none, losses_seen = @gpus_lost

  // Nothing of the last storm is kept, even until the next frame.
  (@left_alone, @bearings) = (none, none)
  if @news is not none { @news = world.report() }
  controls.forget_wishes()

  var last_frame = await Window.next_frame()
  loop {
    now = await Window.next_frame()
    seconds = F32(min((now - last_frame) / 1000.0, longest_frame))
    last_frame = now
    wishes = controls.take_wishes(seconds)
    if losses_seen != @gpus_lost { (picture, losses_seen) = (none, @gpus_lost) }
    if @has_gpu != true { continue }

    (width, height) = Window.size()
    headroom = page.rect(".headroom") else panic("it's drawn with the canvas")
    world.resize(
      vec2(F32(width), F32(height)),
      headroom: vec2(F32(headroom.width), F32(headroom.height)),
    )
    for wish in wishes { world.grant(wish) }
    world.advance(seconds, speed: toolbar.speed)
    latest = world.report(left_alone: @left_alone)
    if @news != latest { @news = latest }
    @bearings = world.compass()
    @is_following_closely = world.is_following_closely()

    graphics.resize_to_display(canvas)
    if picture is none { picture = Picture(world.valley) }
    if edit picture is some(drawing) { drawing.draw(canvas, world) }
  }
}

// This waits until everyone is home, so that it takes nothing from the storm. It tries again if the
// worker's script couldn't be fetched.
task compare {
  run while @news?.is_comparing == true

  (storm, teams, smell) = (@seed, @out, @only)
  while @left_alone is none {
    @left_alone = await worker.run(() => logbook.left_alone(storm, teams, smell))
    await sleep(2s)
  }
}

view Page() {
  <main
    class={if @news?.is_night == true { "dark" } else { "light" }}
    class.close-up={@is_following_closely}
    on.keydown={
      controls.press_key(event)
      toolbar.press_key(event)
    }
    on.keyup={controls.release_key(event)}
    on.mount={controls.hear_fingers_off_picture(element)}
    on.pointermove={controls.move(event)}
    on.pointerup={controls.lift(event)}
    on.pointercancel={controls.cancel(event)}
    on.wheel={controls.turn_wheel(event)}
  >
    // The empty handler keeps a drag on the picture when it passes over a button or out of the
    // window.
    <canvas
      role="img"
      aria-label="A blizzard from above. Ribbons of colored scent stream from a hidden village, and sled teams follow them home."
      on.mount={@screen = element}
      on.pointerdown={controls.press(event)}
      on.pointermove={}
    ></canvas>
    <div class="headroom"></div>
    if @bearings is some(bearings) { <Mark compass={bearings}/> }
    if @news is some(news) {
      <Heading news={news}/>
      if news.leader is some(leader) { <LeaderCard leader={leader}/> }
      <footer>
        <Kitchens tallies={news.tallies} is_everyone_home={news.is_everyone_home}/>
        <Toolbar/>
      </footer>
    }
    if @bearings is some(bearings) { <Pointers compass={bearings}/> }
    <Tooltips/>
    if @has_gpu == false {
      <p class="no-gpu" role="alert">"This page needs a browser that has WebGPU."</p>
    }
  </main>
}
