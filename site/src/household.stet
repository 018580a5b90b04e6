// One household: its kitchen, the smell that leaks from it, and the teams that are hunting for that
// smell. Its teams are only ever offered its own plume, so they can't follow a neighbor's.
import random
import shading { Vec2, smoothstep, vec2 }
import ./country { Country, between }
import ./field
import ./footing
import ./kitchen { Kitchen, teams_per_household }
import ./mind { Habit, Mind, Side }
import ./plume { Plume, closest_pass, touches }
import ./smell { Smell }
import ./solids
import ./team { Senses, Team, Whiff, leader_joint }
import ./thread { Point, Thread }
import ./wind { Wind }

// The door opens for a team that follows the scent this close to it.
pub const doorstep: F32 = 18

// `opened_at` is the time of the latest homecoming, and `held_at` is when a sled was last on its
// way in.
pub type Household {
  pub readonly smell: Smell,
  pub readonly kitchen: Kitchen,
  pub readonly plume: Plume,
  pub readonly teams: List<Team>,
  pub readonly threads: List<Thread> = List.filled(teams_per_household, Thread()),
  pub readonly opened_at: F32? = none,
  held_at: F32? = none,
}
  claim @teams.size == teams_per_household

pub fn Household.new(seed: u32, smell: Smell, land: Country) -> Household {
  // Every team begins out, lost and off the rocks.
  claim every is_in in result.kitchen.is_home { not is_in }
  claim every team in result.teams { not team.mind.is_on_scent() }
  claim every team in result.teams { solids.is_off_rocks(land, team.places()) }

  var rng = random.stream(seed, 2 + Int(smell)), teams = List<Team>()
  while teams.size < teams_per_household {
    at = vec2(between(edit rng, 480, field.width - 60), between(edit rng, 60, field.height - 60))
    if land.distance_to_rock(at) < 30 { continue }
    (side, heading) = if rng.chance(0.5) {
      (Side.left, vec2(0, 1))
    } else {
      (Side.right, vec2(0, -1))
    }

    team = Team(Mind(Habit.all[rng.below(Habit.all.size)], side, 30 + rng.below(150)), at, heading)
    if not solids.hits_rock(land, team.places()) { teams.push(team) }
  }

  Household { smell, kitchen: Kitchen(), plume: Plume(rng.below(1_000_000_000)), teams }
}

// Makes it so that a team never went out.
pub fn Household.keep_home(edit self, number: kitchen.TeamNumber, land: Country) {
  @teams[number] = Team(@teams[number].mind, land.lodge(@smell), Vec2.zero())
  @kitchen.welcome(number)
}

pub fn Household.keep_all_home(edit self, land: Country) {
  claim every is_in in @kitchen.is_home { is_in }

  for number in 0..teams_per_household {
    invariant every n in 0..number { @kitchen.is_home[n] }

    @keep_home(number, land)
  }
}

// This is 1 while the door stands wide open, and 0 once it has swung shut. It stands open for two
// and a half seconds, or until the sled is through if that's later.
pub fn Household.door_openness(self, time: F32) -> F32 {
  welcome = @opened_at.map(opened => smoothstep(4, 2.5, time - opened)) else 0
  max(welcome, @held_at.map(held => smoothstep(1.5, 0, time - held)) else 0)
}

pub fn Household.cook(edit self, land: Country, wind: Wind, time: F32) {
  spec teams_home = old @kitchen.is_home.count(is_in => is_in)

  // The ribbon gets 137 specks a second, and 7 more for each of this household's homecomings.
  claim @plume.cooked() == old @plume.cooked() + 137 + 7 * teams_home
  claim identical(self, Household { ..old self, plume: @plume })

  @plume.drift(wind)
  @plume.leak(land.door(@smell), @kitchen, wind, time)
}

// A team after a tick in which its leader is told the truth: the side and age of the speck that it
// has caught, the wind at its nose and the ground under it. No door comes into it. The rest of the
// team is then swung clear of the rocks and walls.
spec fn told_the_truth(team: Team, caught: Int?, plume: Plume, land: Country, wind: Wind) -> Team {
  air = wind.at(team.nose())
  whiff: Whiff? = if caught is some(position) and 0 <= position < plume.specks.count() {
    speck = plume.specks.at(position)
    Whiff { side: team.side_of(closest_pass(team.nose(), speck), air), age: speck.age }
  } else {
    none
  }

  var told = team
  told.run(Senses {
    whiff,
    air,
    slope: land.slope(team.joints[0]),
    bank: country.bank(team.nose()),
  })

  footing.keep_clear(edit told, land)
  told
}

spec fn has_fresh_whiff(team: Team) -> Bool { team.mind.trust == team.mind.habit.memory }

spec fn is_in_the_smell(nose: Vec2, plume: Plume) -> Bool {
  any position in 0..plume.specks.count() { touches(nose, plume.specks.at(position)) }
}

spec fn has_followed_its_nose_to(door: Vec2, team: Team) -> Bool {
  team.mind.is_on_scent() and (team.nose() - door).length() < 18
}

spec fn Household.door_open_to(self, number: Int) -> Smell? {
  if @kitchen.is_home.get(number) == true { some(@smell) } else { none }
}

spec fn Household.has_kept_thread(
  self,
  number: kitchen.TeamNumber,
  was: Household,
  door: Vec2,
) -> Bool {
  if @kitchen.is_home[number] and not was.kitchen.is_home[number] {
    identical(@threads.get(number)?.points.last()?.at, some(door))
  } else {
    identical(@threads.get(number), was.threads.get(number))
  }
}

pub fn Household.drive_teams(edit self, land: Country, wind: Wind, time: F32) {
  spec was = old self
  spec smelled = was.plume.sniff(was.noses())

  // A team that's out is moved by what its leader really senses, and by nothing else.
  claim every n in 0..teams_per_household {
    was.kitchen.is_home[n]
      or identical(@teams[n], told_the_truth(was.teams[n], smelled[n], was.plume, land, wind))
  }

  // No leader smells what isn't there, or misses what is.
  claim every n in 0..teams_per_household {
    if not was.kitchen.is_home[n] and 0 <= was.teams[n].nose().x <= field.width {
      has_fresh_whiff(@teams[n]) == is_in_the_smell(was.teams[n].nose(), was.plume)
    }
  }

  // A team is let in exactly when it's on the scent at its own door, and nobody is put out again.
  claim every n in 0..teams_per_household {
    @kitchen.is_home[n]
      == (was.kitchen.is_home[n] or has_followed_its_nose_to(land.door(@smell), @teams[n]))
  }

  // Nothing runs onto a rock or through a wall, and a door is only for a team that's been let in.
  claim every n in 0..teams_per_household {
    solids.are_respected(land, was.teams[n], @teams[n], was.door_open_to(n))
  }

  // A team's thread reaches its own door as it's let in, and is otherwise left as it was.
  claim every n in 0..teams_per_household { @has_kept_thread(n, was, land.door(@smell)) }

  claim identical(@plume, was.plume) and @smell == was.smell

  catches = @plume.sniff(@noses())
  for number in 0..teams_per_household {
    invariant identical(@plume, was.plume) and @smell == was.smell
    invariant every n in number..teams_per_household {
      identical(@teams[n], was.teams[n]) and @kitchen.is_home[n] == was.kitchen.is_home[n]
    }

    invariant every n in 0..number {
      was.kitchen.is_home[n]
        or identical(@teams[n], told_the_truth(was.teams[n], catches[n], was.plume, land, wind))
    }

    invariant every n in 0..number {
      @kitchen.is_home[n]
        == (was.kitchen.is_home[n] or has_followed_its_nose_to(land.door(@smell), @teams[n]))
    }

    invariant every n in 0..number {
      solids.are_respected(land, was.teams[n], @teams[n], was.door_open_to(n))
    }

    invariant every n in 0..teams_per_household { @has_kept_thread(n, was, land.door(@smell)) }

    edit team = @teams[number]
    if @kitchen.is_home[number] {
      if not footing.is_through(team.stern(), land.lodge(@smell)) { @held_at = time }
      footing.haul_in(edit team, land, @smell)
      continue
    }

    air = wind.at(team.nose())
    whiff = catches[number].map(caught => {
      speck = @plume.specks.at(caught)
      Whiff { side: team.side_of(speck.nearest_to(team.nose()), air), age: speck.age }
    })

    team.run(Senses {
      whiff,
      air,
      slope: land.slope(team.joints[leader_joint]),
      bank: country.bank(team.nose()),
    })

    footing.keep_clear(edit team, land)
    if team.mind.is_on_scent() and (team.nose() - land.door(@smell)).length() < doorstep {
      @kitchen.welcome(number)
      @opened_at = time
      @threads[number].run_on_to(land.door(@smell), team.joints)
    }
  }
}

pub fn Household.extend_threads(edit self) {
  claim identical(self, Household { ..old self, threads: @threads })
  claim every n in 0..teams_per_household {
    if @kitchen.is_home[n] { identical(@threads.get(n), (old @threads).get(n)) }
  }

  for number, team in @teams {
    if not @kitchen.is_home[number] {
      @threads[number].add(Point { at: team.stern(), thrill: team.thrill })
    }
  }
}

fn Household.noses(self) -> List<Vec2> {
  claim result.size == teams_per_household
  claim every n in 0..teams_per_household { identical(result[n], @teams[n].nose()) }

  @teams.map(team => team.nose())
}
