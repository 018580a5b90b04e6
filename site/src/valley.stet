// Everything that happens, as plain values. Nothing here draws, or needs a GPU.
import shading { Vec2, mix, saturate }
import ./country { Country }
import ./household { Household }
import ./kitchen
import ./smell { Smell }
import ./team { Team }
import ./ticks
import ./thread { Thread }
import ./wind { Wind }

pub const teams_in_village = Smell.all.size * kitchen.teams_per_household

// The kitchens have been cooking for this many ticks when the story opens.
const head_start = 200

// The wind changes slowly, so it's only worked out once in this many ticks.
const wind_ticks = 4

const clearing_seconds: F32 = 14

pub data TeamId { smell: Smell, number: kitchen.TeamNumber }

// `only` is the household whose story this is, unless it's everyone's. `quiet_ticks` counts from
// the last homecoming.
pub type Valley {
  pub readonly land: Country,
  pub readonly wind: Wind,
  pub readonly households: List<Household>,
  pub readonly only: Smell?,
  pub readonly tick: Int = 0,
  quiet_ticks: Int = 0,
}
  claim @quiet_ticks == 0 or are_all_home(@households)
  // In one kitchen's story, no team of another household is ever out.
  claim every household in @households {
    @only is none
      or @only == household.smell
      or (every is_in in household.kitchen.is_home { is_in })
  }

spec fn are_all_home(households: [Household]) -> Bool {
  every household in households {
    every is_in in household.kitchen.is_home { is_in }
  }
}

// For a shorter story, just the `out` teams that are nearest to home begin in the storm. With
// `only`, they're all of that household.
pub fn Valley.new(seed: u32, out: Int = teams_in_village, only: Smell? = none) -> Valley {
  claim result.only == only

  land = Country(seed)
  var households = Smell.all.map(smell => Household(seed, smell, land))
  for edit household in households {
    if only is some(smell) and smell != household.smell { household.keep_all_home(land) }
  }

  var valley = Valley { wind: Wind(seed, land), land, households, only }
  for rank, id in valley.ids_out().sorted_by(id => valley.distance_from_home(id)) {
    if rank >= out {
      valley.households[Int(id.smell)].keep_home(id.number, valley.land)
    }
  }

  for _ in 0..head_start { valley.blow() }
  valley
}

pub fn Valley.time(self) -> F32 { ticks.to_seconds(@tick) }

// This is 0 until everyone is home, and then rises to 1 as the snow clears.
pub fn Valley.calm(self) -> F32 {
  claim result == 0 or are_all_home(@households)

  saturate(ticks.to_seconds(@quiet_ticks) / clearing_seconds)
}

pub fn Valley.teams_out(self) -> Int {
  claim (result == 0) == are_all_home(@households)

  @households.sum(household => household.kitchen.teams_out())
}

pub fn Valley.is_everyone_home(self) -> Bool {
  claim result == are_all_home(@households)

  @teams_out() == 0
}

pub fn Valley.team(self, id: TeamId) -> read Team { @households[Int(id.smell)].teams[id.number] }

pub fn Valley.thread(self, id: TeamId) -> read Thread {
  @households[Int(id.smell)].threads[id.number]
}

pub fn Valley.is_home(self, id: TeamId) -> Bool {
  @households[Int(id.smell)].kitchen.is_home[id.number]
}

pub fn Valley.ids_out(self) -> List<TeamId> {
  ids = Smell.all.flat_map(smell => List.filled_by(kitchen.teams_per_household, number => TeamId {
    smell,
    number,
  }))

  ids.filter(id => not @is_home(id))
}

pub fn Valley.distance_from_home(self, id: TeamId) -> F32 {
  (@team(id).nose() - @land.door(id.smell)).length()
}

pub fn Valley.step(edit self) {
  claim @tick == old @tick + 1 and identical(@land, old @land)

  // The leaders feel the very ground and wind that are drawn.
  claim every Household.drive_teams(_, land, wind) returned _ {
    identical(land, @land) and identical(wind, @wind)
  }

  if @is_everyone_home() { @quiet_ticks += 1 }
  @blow()
  time = @time()
  for edit household in @households {
    household.drive_teams(@land, @wind, time)
    if @tick % thread.ticks_between_points == 0 { household.extend_threads() }
  }
}

pub spec fn differ_only_in_wind(before: Valley, after: Valley) -> Bool {
  identical(after, Valley { ..before, wind: after.wind })
}

pub fn Valley.bend_wind(edit self, at: Vec2, stroke: Vec2) {
  // A drag can't push a team or a speck, except by way of the wind.
  claim differ_only_in_wind(old self, self)

  @wind.bend(at, stroke)
}

fn Valley.blow(edit self) {
  @tick += 1
  time = @time()
  force = mix(1, 0.13, @calm())
  if @tick % wind_ticks == 0 { @wind.blow_until(time, force: force) }
  for edit household in @households { household.cook(@land, @wind, time) }
}
