// How each journey has gone. The logbook lies outside the valley, so no dog can read it.
import ./smell { Smell }
import ./valley { TeamId, Valley }

// `ticks` is how long a team has been out, or was. A find is going from lost to on the scent.
pub data Journey { id: TeamId, ticks: Int = 0, finds: Int = 0 }

// A team that never went out has no journey. `was_meddled_with` says whether the wind was bent
// before the last door opened.
pub type Logbook {
  pub readonly journeys: List<Journey>,
  pub readonly was_meddled_with: Bool = false,
}

pub fn Logbook.new(opening: Valley) -> Logbook {
  Logbook { journeys: opening.ids_out().map(id => Journey { id }) }
}

// Moves the valley on by a tick, and writes down what became of each team that was out.
pub fn Logbook.play_tick(edit self, edit valley: Valley) {
  if valley.teams_out() > 0 { @was_meddled_with = valley.wind.was_bent }
  before = @journeys.map(journey => state_of(valley, journey.id))
  valley.step()
  for k, was in before {
    edit journey = @journeys[k]
    if was != :home { journey.ticks += 1 }
    if was == :lost and valley.team(journey.id).mind.is_on_scent() { journey.finds += 1 }
  }
}

// Plays a whole story with nobody touching the wind, which takes a while.
pub fn left_alone(seed: u32, out: Int) -> Logbook {
  var valley = Valley(seed, out: out), log = Logbook(valley)
  while valley.teams_out() > 0 { log.play_tick(edit valley) }
  log
}

type State = lost | on_scent | home

fn state_of(valley: Valley, id: TeamId) -> State {
  if valley.is_home(id) { return :home }
  if valley.team(id).mind.is_on_scent() { :on_scent } else { :lost }
}

pub fn Logbook.journey(self, id: TeamId) -> Journey {
  @journeys.first_where(journey => journey.id == id) else panic("that team never went out")
}

// This is for a team that's home. Any that has been out for less time is home too.
pub fn Logbook.place(self, journey: Journey) -> Int {
  1 + @journeys.count(other => other.ticks < journey.ticks)
}

// Once everyone is home, this is when the last door opened, unless nobody went out.
pub fn Logbook.longest(self) -> Int? { @journeys.map(journey => journey.ticks).max() }

// One household's teams, or everyone's, in the order that they came home.
pub fn Logbook.arrivals(self, household: Smell?) -> List<TeamId> {
  own = @journeys.filter(journey => household is none or household == journey.id.smell)
  own.sorted_by(journey => journey.ticks).map(journey => journey.id)
}
