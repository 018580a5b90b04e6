// The valley as a person watches it, in real time and through a window.
import shading { Vec2, vec2 }
import ./camera { Camera }
import ./compass { Compass }
import ./draw/scene { Scene }
import ./lens { Lens }
import ./logbook { Logbook }
import ./needle { Needle }
import ./report { Report }
import ./search
import ./smell { Smell }
import ./team { leader_joint, middle_joint }
import ./ticker { Ticker }
import ./valley { TeamId, Valley }
import ./vividness { Vividness }
import ./wish { Wish }

const following_zoom: F32 = 7

// The view draws back by itself once the snow has cleared this far.
const draw_back_calm: F32 = 0.2

// A tap selects a team, or a thread, that's within this many pixels.
const tap_reach: F32 = 30

// `selected` is the team whose card shows.
pub type World {
  pub readonly valley: Valley,
  pub readonly logbook: Logbook,
  camera: Camera = Camera(),
  window: Vec2 = vec2(1600, 900),
  ticker: Ticker = Ticker(),
  pub readonly selected: TeamId? = none,
  needle: Needle? = none,
  pub readonly vividness: Vividness = Vividness(),
}

pub fn World.new(seed: u32, out: Int = valley.teams_in_village, only: Smell? = none) -> World {
  opening = Valley(seed, out: out, only: only)
  World { logbook: Logbook(opening), valley: opening }
}

// These are in the page's pixels. `headroom` is how far across and down the heading may reach.
pub fn World.resize(edit self, window: Vec2, headroom: Vec2 = Vec2.zero()) {
  claim identical(@valley, old @valley) and identical(@logbook, old @logbook)

  @window = window.max(vec2(1, 1))
  @camera.fit(@window, headroom)
}

// While any team is out, the selected one is followed: the view goes with it, and it has a mark.
pub fn World.followed(self) -> TeamId? {
  if @valley.is_everyone_home() { none } else { @selected }
}

// After that it's chosen: its thread is bright, and the view stays where it is.
pub fn World.chosen(self) -> TeamId? {
  if @valley.is_everyone_home() { @selected } else { none }
}

fn World.lens(self) -> Lens { @camera.lens(@window) }

fn World.place_at(self, pixel: Vec2) -> Vec2 { @lens().place_at(pixel / @window) }

fn World.paces(self, pixels: Vec2) -> Vec2 { @lens().turn(pixels) * @lens().pixel }

pub fn World.grant(edit self, wish: Wish) {
  // Watching changes nothing.
  claim wish is :bend(_, _) | :bend_at_middle(_) or identical(@valley, old @valley)
  claim valley.differ_only_in_wind(old @valley, @valley)
  claim @valley.wind.was_bent or identical(@valley, old @valley)
  claim identical(@logbook, old @logbook)

  // Once everyone is home, choosing a team doesn't move the view.
  claim if @valley.is_everyone_home()
      and wish is :select_at(_) | :select_nearest | :select_last(_) {
    @selected is none or identical(@camera, old @camera)
  }

  match wish {
    // A stroke is as strong as it's long on the screen, so the wind still bends from close up.
    :bend(at, stroke) => @valley.bend_wind(@place_at(at), @lens().turn(stroke))
    :bend_at_middle(stroke) => @valley.bend_wind(@lens().center, @lens().turn(stroke))
    :move_view(at, scale, shift) => @camera.zoom_about(@place_at(at), scale, @paces(shift))
    :move_view_at_middle(scale, shift) => @camera.zoom_about(@lens().center, scale, @paces(shift))
    :select_at(at) => @tap(@place_at(at))
    :select_nearest => @select(search.nearest(@valley, @logbook, @lens().center))
    :select_last(only) => @select(search.last(@valley, @logbook, only, @selected))
    :overview => @show_everything()
  }
}

// A tap that's near no team lets go of the selected one.
fn World.tap(edit self, place: Vec2) {
  found = search.within(@valley, @logbook, place, tap_reach * @lens().pixel)
  if found is none and @selected is not none { @show_everything() } else { @select(found) }
}

// If no team was found, nothing changes.
fn World.select(edit self, found: TeamId?) {
  if found is none { return }
  (@selected, @needle) = (found, none)
  if @followed() is not none { @camera.zoom_to(following_zoom) }
}

fn World.show_everything(edit self) {
  @selected = none
  @camera.draw_back()
}

// What becomes of a valley that has no logbook, and that nobody watches.
spec fn unrecorded(start: Valley, count: Int) -> Valley? {
  if count <= 0 { start } else { after_tick(try unrecorded(start, count - 1)) }
}

// Only claims call this. To them its result is none if the tick doesn't return.
fn after_tick(take later: Valley) -> Valley? {
  later.step()
  later
}

// Plays one frame. The valley runs at `speed` times the real rate, but the view always moves at the
// same one.
pub fn World.advance(edit self, seconds: F32, speed: Int = 1) {
  // The valley has had so many plain steps, and nothing else. Without this, keeping the logbook
  // could disturb it, since the next claim has a logbook on both sides.
  claim identical(some(@valley), unrecorded(old @valley, @valley.tick - old @valley.tick))

  // The logbook has what `logbook.left_alone` would write of those ticks. Without this, the frames
  // could change a time or a find, and "Did you help?" wouldn't compare like with like.
  claim identical(
    some((@valley, @logbook)),
    logbook.untouched(old @valley, old @logbook, @valley.tick - old @valley.tick),
  )

  was_calm = @valley.calm() > draw_back_calm
  due = @ticker.pass(seconds * F32(speed))
  for played in 0..due {
    invariant @valley.tick == old @valley.tick + played
    invariant identical(some(@valley), unrecorded(old @valley, played))
    invariant identical(
      some((@valley, @logbook)),
      logbook.untouched(old @valley, old @logbook, played),
    )

    @logbook.play_tick(edit @valley)
  }

  if @valley.calm() > draw_back_calm and not was_calm { @camera.draw_back() }
  if @followed() is some(id) {
    @camera.aim(@valley.team(id).joints_at(@ticker.lag)[leader_joint])
  }

  @camera.glide(seconds)
  @vividness.favor(@selected?.smell, seconds)
  @needle = match @followed() {
    some(id) => needle.after_frame(@needle, @valley, id, seconds, due > 0)
    none => none
  }
}

pub fn World.report(self, left_alone: Logbook? = none) -> Report {
  Report(@valley, @logbook, @selected, left_alone)
}

pub fn World.is_following_closely(self) -> Bool {
  @followed() is not none and not @camera.is_widest()
}

pub fn World.compass(self) -> Compass? {
  id = try @followed()
  runner = @valley.team(id)
  to_door: Vec2? = if @valley.is_home(id) {
    none
  } else {
    @valley.land.door(id.smell) - runner.nose()
  }

  Compass(id.smell, runner.joints_at(@ticker.lag)[middle_joint], to_door, @needle?.way, @lens())
}

pub fn World.scene(self) -> Scene {
  lag = @ticker.lag
  Scene { lens: @lens(), time: @valley.time() - lag, lag, calm: @valley.calm() }
}
