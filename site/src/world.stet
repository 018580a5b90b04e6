// The valley as a person watches it, in real time and through a window.
import shading { Vec2, clamp, vec2 }
import ./camera { Camera }
import ./compass { Compass }
import ./draw/scene { Scene }
import ./draw/strokes { distance_to_line }
import ./lens { Lens }
import ./logbook { Logbook }
import ./needle { Needle }
import ./report { Report }
import ./smell { Smell }
import ./team
import ./ticks
import ./valley { TeamId, Valley }

const following_zoom: F32 = 7

// A tap picks a team, or a thread, that's within this many pixels.
const tap_reach: F32 = 30

// Something that a person asks for. Places and distances are in the window's pixels.
pub type Wish =
  | bend(at: Vec2, stroke: Vec2)
  | bend_middle(stroke: Vec2)
  | slide(pixels: Vec2)
  | zoom(about: Vec2, scale: F32, shift: Vec2)
  | zoom_middle(scale: F32)
  | pick(at: Vec2)
  | follow_nearest
  | follow_straggler(household: Smell?)
  | overview

// The valley is kept up to a tick ahead of the clock, and `lag` is by how many seconds. `vividness`
// has how strongly each smell is drawn, since a followed dog cares only for its own. Once everyone
// is home, `followed` is the chosen team, and the view no longer goes with it.
pub type World {
  pub readonly valley: Valley,
  pub readonly logbook: Logbook,
  camera: Camera = Camera(),
  window: Vec2 = vec2(1600, 900),
  lag: F32 = 0,
  pub readonly followed: TeamId? = none,
  needle: Needle? = none,
  pub readonly vividness: List<F32> = List.filled(Smell.all.size, 1),
}

pub fn World.new(seed: u32, out: Int = valley.team_count, only: Smell? = none) -> World {
  opening = Valley(seed, out: out, only: only)
  World { logbook: Logbook(opening), valley: opening }
}

// These are in the page's pixels. `headroom` is how far across and down the heading may reach.
pub fn World.resize(edit self, window: Vec2, headroom: Vec2 = Vec2.zero()) {
  claim identical(@valley, old @valley) and identical(@logbook, old @logbook)

  @window = window.max(vec2(1, 1))
  @camera.fit(@window, headroom)
}

fn World.lens(self) -> Lens { @camera.lens(@window) }

fn World.place_at(self, pixel: Vec2) -> Vec2 { @lens().place_at(pixel / @window) }

fn World.paces(self, pixels: Vec2) -> Vec2 { @lens().turn(pixels) * @lens().pixel }

pub fn World.grant(edit self, wish: Wish) {
  // Watching changes nothing.
  claim wish is :bend(_, _) | :bend_middle(_) or identical(@valley, old @valley)
  claim valley.differ_only_in_wind(old @valley, @valley)
  claim @valley.wind.was_bent or identical(@valley, old @valley)
  claim identical(@logbook, old @logbook)

  // Once everyone is home, choosing a team doesn't move the view.
  claim if @valley.is_everyone_home()
      and wish is :pick(_) | :follow_nearest | :follow_straggler(_) {
    @followed is none or identical(@camera, old @camera)
  }

  is_over = @valley.is_everyone_home()
  match wish {
    // A stroke is as strong as it's long on the screen, so the wind still bends from close up.
    :bend(at, stroke) => @valley.bend_wind(@place_at(at), @lens().turn(stroke))
    :bend_middle(stroke) => @valley.bend_wind(@lens().center, @lens().turn(stroke))
    :slide(pixels) => @camera.zoom_about(@lens().center, 1, @paces(pixels) * -1)
    :zoom(about, scale, shift) => @camera.zoom_about(@place_at(about), scale, @paces(shift))
    :zoom_middle(scale) => @camera.zoom_about(@lens().center, scale, Vec2.zero())
    :pick(at) if is_over => @pick_thread(@place_at(at))
    :follow_nearest if is_over => @followed = @nearest_thread(@lens().center)
    :follow_straggler(household) if is_over => @choose_latecomer(household)
    :pick(at) => @pick(@place_at(at))
    :follow_nearest => {
      if @nearest_out(@lens().center) is some(nearest) { @follow(nearest) }
    }
    :follow_straggler(household) => @follow_straggler(household)
    :overview => @show_everything()
  }
}

fn World.pick(edit self, place: Vec2) {
  reach = tap_reach * @lens().pixel + team.link * 2
  if @nearest_out(place) is some(nearest) and @distance(nearest, place) < reach {
    @follow(nearest)
  } else if @followed is not none {
    @show_everything()
  }
}

fn World.nearest_out(self, place: Vec2) -> TeamId? {
  @valley.ids_out().min_by(id => @distance(id, place))
}

fn World.distance(self, id: TeamId, place: Vec2) -> F32 {
  (@valley.team(id).middle() - place).length()
}

fn World.follow_straggler(edit self, household: Smell?) {
  candidates = @valley.ids_out().filter(id => household is none or household == id.smell)
  if candidates.max_by(id => @valley.distance_from_home(id)) is some(farthest) { @follow(farthest) }
}

fn World.pick_thread(edit self, place: Vec2) {
  reach = tap_reach * @lens().pixel
  if @nearest_thread(place) is some(nearest) and @distance_to_thread(nearest, place) <= reach {
    @followed = nearest
  } else if @followed is not none {
    @show_everything()
  }
}

fn World.nearest_thread(self, place: Vec2) -> TeamId? {
  @logbook.arrivals(none).min_by(id => @distance_to_thread(id, place))
}

fn World.distance_to_thread(self, id: TeamId, place: Vec2) -> F32 {
  marks = @valley.trail(id).marks
  var nearest = F32.infinity()
  for k in 1..marks.size {
    nearest = min(nearest, distance_to_line(place, marks[k - 1].at, marks[k].at))
  }

  nearest
}

// A kitchen's button steps back through its teams, and from the first round to the last.
fn World.choose_latecomer(edit self, household: Smell?) {
  arrivals = @logbook.arrivals(household)
  last = arrivals.last() else return
  position = arrivals.find_where(id => @followed == id) else 0
  @followed = if household is none or position == 0 { last } else { arrivals[position - 1] }
}

fn World.follow(edit self, id: TeamId) {
  (@followed, @needle) = (id, none)
  @camera.zoom_to(following_zoom)
}

fn World.show_everything(edit self) {
  @followed = none
  @camera.draw_back()
}

// What becomes of a valley that nobody watches.
spec fn after_ticks(start: Valley, count: Int) -> Valley? {
  if count <= 0 { start } else { after_tick(try after_ticks(start, count - 1)) }
}

// Only claims call this. To them its result is none if the tick doesn't return.
fn after_tick(take later: Valley) -> Valley? {
  later.step()
  later
}

// The valley runs at `speed` times the real rate, but the view always moves at the same one.
pub fn World.advance(edit self, seconds: F32, speed: Int = 1) {
  // A frame only decides how many ticks pass, and never what happens in them.
  claim identical(some(@valley), after_ticks(old @valley, @valley.tick - old @valley.tick))

  // Nor does it change what's written down of them.
  claim identical(
    some((@valley, @logbook)),
    logbook.untouched(old @valley, old @logbook, @valley.tick - old @valley.tick),
  )

  (was_calm, last_tick) = (@valley.calm() > 0.2, @valley.tick)
  @lag -= seconds * F32(speed)
  while @lag < 0 {
    invariant @valley.tick >= old @valley.tick
    invariant identical(some(@valley), after_ticks(old @valley, @valley.tick - old @valley.tick))
    invariant identical(
      some((@valley, @logbook)),
      logbook.untouched(old @valley, old @logbook, @valley.tick - old @valley.tick),
    )

    @logbook.play_tick(edit @valley)
    @lag += ticks.seconds
  }

  // The view draws back by itself as the snow begins to clear.
  if @valley.calm() > 0.2 and not was_calm { @camera.draw_back() }
  @move_view(seconds)
  @move_needle(seconds, @valley.tick > last_tick)
}

// There's a needle only while the followed team is out and lost.
fn World.move_needle(edit self, seconds: F32, has_ticked: Bool) {
  var last = @needle.take()
  id = @followed else return
  if @valley.is_home(id) or @valley.team(id).mind.is_on_scent() { return }
  (nose, door) = (@valley.team(id).nose(), @valley.land.door(id.smell))
  smell = @valley.households[Int(id.smell)].plume.specks
  if edit last is some(needle) {
    if has_ticked { needle.aim(nose, smell, door) }
    needle.swing(seconds)
  }

  @needle = last else Needle(nose, smell, door)
}

fn World.move_view(edit self, seconds: F32) {
  if @followed is some(id) and not @valley.is_everyone_home() {
    @camera.aim(@valley.team(id).joints_at(@lag)[0])
  }

  @camera.glide(seconds)
  for smell in Smell.all {
    wanted: F32 = if @followed is none or @followed?.smell == smell { 1 } else { 0.25 }
    @vividness[Int(smell)] += clamp(wanted - @vividness[Int(smell)], -seconds, seconds)
  }
}

pub fn World.report(self, left_alone: Logbook? = none) -> Report {
  Report(@valley, @logbook, @followed, left_alone)
}

pub fn World.is_following_closely(self) -> Bool {
  @followed is not none and not @valley.is_everyone_home() and not @camera.is_widest()
}

// Once everyone is home, a chosen team is marked by its thread instead.
pub fn World.compass(self) -> Compass? {
  id = try @followed
  if @valley.is_everyone_home() { return none }
  runner = @valley.team(id)
  to_door: Vec2? = if @valley.is_home(id) {
    none
  } else {
    @valley.land.door(id.smell) - runner.nose()
  }

  Compass(id.smell, runner.joints_at(@lag)[2], to_door, @needle?.way, @lens())
}

pub fn World.scene(self) -> Scene {
  Scene { lens: @lens(), time: @valley.time() - @lag, lag: @lag, calm: @valley.calm() }
}
