// How each journey has gone. The logbook lies outside the valley, so no dog can read it.
import ./smell { Smell }
import ./valley { TeamId, Valley }

// `ticks` is how long a team has been out, or was. A find is going from lost to on the scent.
pub data Journey { id: TeamId, ticks: Int = 0, finds: Int = 0 }

// A team that never went out has no journey. `was_meddled_with` says whether the wind was bent
// before the last door opened.
pub type Logbook {
  pub readonly journeys: List<Journey>,
  pub readonly was_meddled_with: Bool = false,
}

pub fn Logbook.new(opening: Valley) -> Logbook {
  claim every journey in result.journeys {
    not opening.is_home(journey.id) and journey.ticks == 0 and journey.finds == 0
  }

  claim not result.was_meddled_with

  Logbook { journeys: opening.ids_out().map(id => Journey { id }) }
}

// Moves the valley on by a tick, and writes down what became of each team that was out.
pub fn Logbook.play_tick(edit self, edit valley: Valley) {
  spec start = old valley

  claim valley.tick == start.tick + 1
  claim @journeys.size == old @journeys.size

  // A team's clock runs exactly while it's out, and each change from lost to on the scent counts.
  claim every k, journey in old @journeys {
    @journeys[k].id == journey.id
      and @journeys[k].ticks == journey.ticks + (if start.is_home(journey.id) { 0 } else { 1 })
      and @journeys[k].finds
        == journey.finds + (if is_find(start, valley, journey.id) { 1 } else { 0 })
  }

  // No bend before the last door is forgotten, and none after it counts.
  claim valley.wind.was_bent == start.wind.was_bent
  claim @was_meddled_with
    == (if start.is_everyone_home() { old @was_meddled_with } else { start.wind.was_bent })

  if not valley.is_everyone_home() { @was_meddled_with = valley.wind.was_bent }
  before = @journeys.map(journey => state_of(valley, journey.id))
  valley.step()
  for k, was in before {
    edit journey = @journeys[k]
    if was != :home { journey.ticks += 1 }
    if was == :lost and valley.team(journey.id).mind.is_on_scent() { journey.finds += 1 }
  }
}

spec fn is_find(before: Valley, after: Valley, id: TeamId) -> Bool {
  not before.is_home(id) and before.team(id).mind.trust == 0 and after.team(id).mind.trust > 0
}

// What becomes of a valley and its logbook, if nobody touches the wind.
pub spec fn untouched(start: Valley, log: Logbook, count: Int) -> (Valley, Logbook)? {
  if count <= 0 { return (start, log) }
  (earlier, so_far) = try untouched(start, log, count - 1)
  after_tick(earlier, so_far)
}

// Only claims call this. To them its result is none if the tick doesn't return.
fn after_tick(take later: Valley, take log: Logbook) -> (Valley, Logbook)? {
  log.play_tick(edit later)
  (later, log)
}

// Plays a whole story with nobody touching the wind, which takes a while.
pub fn left_alone(seed: u32, out: Int, only: Smell?) -> Logbook {
  spec opening = Valley(seed, out: out, only: only)
  claim any last_tick: Int {
    untouched(opening, Logbook(opening), last_tick - opening.tick) is some((end, record))
      and end.is_everyone_home()
      and identical(result, record)
  }

  var valley = Valley(seed, out: out, only: only), log = Logbook(valley)
  while not valley.is_everyone_home() {
    invariant valley.tick >= opening.tick
    invariant identical(
      some((valley, log)),
      untouched(opening, Logbook(opening), valley.tick - opening.tick),
    )

    log.play_tick(edit valley)
  }

  log
}

type State = lost | on_scent | home

fn state_of(valley: Valley, id: TeamId) -> State {
  if valley.is_home(id) { return :home }
  if valley.team(id).mind.is_on_scent() { :on_scent } else { :lost }
}

pub fn Logbook.journey(self, id: TeamId) -> Journey {
  @journeys.first_where(journey => journey.id == id) else panic("that team never went out")
}

// This is for a team that's home. Any that has been out for less time is home too.
pub fn Logbook.place(self, journey: Journey) -> Int {
  1 + @journeys.count(other => other.ticks < journey.ticks)
}

// Nobody is placed behind a team that came later, or apart from one that came with it.
pub proof fn places_are_fair(log: Logbook, one: Journey, other: Journey) {
  require log.journeys.has(one) and log.journeys.has(other)
  claim 1 <= log.place(one) <= log.journeys.size
  claim (log.place(one) < log.place(other)) == (one.ticks < other.ticks)
}

// Once everyone is home, this is when the last door opened, unless nobody went out.
pub fn Logbook.longest(self) -> Int? {
  claim (result is none) == @journeys.is_empty()
  claim if result is some(most) {
    (every journey in @journeys { journey.ticks <= most })
      and (any journey in @journeys { journey.ticks == most })
  }

  @journeys.map(journey => journey.ticks).max()
}

// One household's teams, or everyone's, in the order that they came home.
pub fn Logbook.arrivals(self, only: Smell?) -> List<TeamId> {
  own = @journeys.filter(journey => only is none or only == journey.id.smell)
  own.sorted_by(journey => journey.ticks).map(journey => journey.id)
}
