// What the page says in words about the valley.
import ./logbook { Logbook }
import ./mind { Habit }
import ./names
import ./smell { Smell }
import ./ticks
import ./valley { TeamId, Valley }
import ./wording { clock, ordinal }

pub type Doing = casting | singing | surging | home

pub data Leader { name: Text, smell: Smell, habit: Habit, doing: Doing, figures: List<Text> }
pub data Tally { key smell: Smell, teams_out: Int, pots: Int, went_out: Bool }

pub data Report {
  tallies: List<Tally>,
  teams_out: Int,
  headline: Text,
  followed: Leader?,
  is_night: Bool,
}

pub fn Report.new(valley: Valley, log: Logbook, followed: TeamId?) -> Report {
  tallies = valley.households.map(household => Tally {
    smell: household.smell,
    teams_out: household.kitchen.teams_out(),
    pots: household.kitchen.pots,
    went_out: log.journeys.any(journey => journey.id.smell == household.smell),
  })

  Report {
    tallies,
    teams_out: valley.teams_out(),
    headline: headline(valley.teams_out(), log),
    followed: followed.map(id => Leader(valley, log, id)),
    is_night: valley.calm() > 0.25,
  }
}

fn headline(teams_out: Int, log: Logbook) -> Text {
  if teams_out > 0 { return "{teams_out} of {valley.team_count} teams still out" }
  longest = log.longest() else return "Everyone is home."
  "Everyone is home in {clock(ticks.whole_seconds(longest))}."
}

fn Leader.new(valley: Valley, log: Logbook, id: TeamId) -> Leader {
  mind = valley.team(id).mind
  doing = activity(valley.is_home(id), mind.is_on_scent(), mind.is_singing())
  Leader {
    name: names.leader(id.smell, id.number),
    smell: id.smell,
    habit: mind.habit,
    doing,
    figures: figures(valley, log, id),
  }
}

fn figures(valley: Valley, log: Logbook, id: TeamId) -> List<Text> {
  journey = log.journey(id)
  time = clock(ticks.whole_seconds(journey.ticks))
  finds = if journey.finds == 0 { "no finds" } else { journey.finds.with_noun("find") }
  if valley.is_home(id) {
    return ["Home in {time}", "{ordinal(log.place(journey))} of {log.journeys.size}", finds]
  }

  paces = valley.distance_from_home(id).round().to_int() else panic("a leader is on the map")
  ["Out {time}", "{paces.with_noun("pace")} from the door", finds]
}

table activity(is_home: Bool, is_on_scent: Bool, is_singing: Bool) -> Doing {
  true | _    | _    => :home
  _    | true | _    => :surging
  _    | _    | true => :singing
  _    | _    | _    => :casting
}

pub fn Leader.news(self) -> Text {
  match @doing {
    :casting => "Casting about for {@smell.label}."
    :singing => "Singing."
    :surging => "Smells {@smell.label}! Tails up."
    :home => "Home. Another pot goes on the stove."
  }
}
