// What the page says in words about the valley.
import ./kitchen
import ./logbook { Logbook }
import ./mind { Habit }
import ./names
import ./smell { Smell }
import ./ticks
import ./valley { TeamId, Valley }
import ./wording { clock, comparison, ordinal }

// The panels turn dark once the snow has cleared this far.
const night_calm: F32 = 0.25

pub type Doing = casting | singing | surging | home

pub data Leader {
  name: Text,
  smell: Smell,
  habit: Habit,
  doing: Doing,
  figures: List<Text>,
  comparison: Text?,
}

pub data Tally { key smell: Smell, teams_out: Int, pots: Int, went_out: Bool }

// `is_comparing` is true while the page is waiting for the story that was left alone. `leader` is
// the selected team's.
pub data Report {
  tallies: List<Tally>,
  is_everyone_home: Bool,
  headline: Text,
  verdict: Text?,
  is_comparing: Bool,
  leader: Leader?,
  is_night: Bool,
}

pub fn Report.new(valley: Valley, log: Logbook, selected: TeamId?, left_alone: Logbook?) -> Report {
  is_everyone_home = valley.is_everyone_home()
  tallies = valley.households.map(household => Tally {
    smell: household.smell,
    teams_out: household.kitchen.teams_out(),
    pots: household.kitchen.pots,
    went_out: log.journeys.any(journey => journey.id.smell == household.smell),
  })

  Report {
    tallies,
    is_everyone_home,
    headline: if is_everyone_home { final_time(log) } else { count_of_teams(valley) },
    verdict: if is_everyone_home { verdict(log, left_alone) } else { none },
    is_comparing: is_everyone_home and log.was_meddled_with and left_alone is none,
    leader: selected.map(id => Leader(valley, log, id, left_alone)),
    is_night: valley.calm() > night_calm,
  }
}

fn count_of_teams(story: Valley) -> Text {
  smell = story.only else return "{story.teams_out()} of {valley.teams_in_village} teams still out"
  "{story.teams_out()} of {kitchen.teams_per_household} {smell.label} teams still out"
}

fn final_time(log: Logbook) -> Text {
  longest = log.longest() else return "Everyone is home."
  "Everyone is home in {clock(ticks.whole_seconds(longest))}."
}

fn verdict(log: Logbook, left_alone: Logbook?) -> Text {
  longest = log.longest() else return "Nobody went out."
  if not log.was_meddled_with { return "They found their own way." }
  untouched = left_alone?.longest() else return "Working out whether you helped…"
  compare(longest, untouched)
}

fn compare(taken: Int, untouched: Int) -> Text {
  comparison(ticks.whole_seconds(taken), ticks.whole_seconds(untouched))
}

fn Leader.new(valley: Valley, log: Logbook, id: TeamId, left_alone: Logbook?) -> Leader {
  mind = valley.team(id).mind
  doing = activity(valley.is_home(id), mind.is_on_scent(), mind.is_singing())
  Leader {
    name: names.leader(id.smell, id.number),
    smell: id.smell,
    habit: mind.habit,
    doing,
    figures: figures(valley, log, id),
    comparison: left_alone.map(other => compare(log.journey(id).ticks, other.journey(id).ticks)),
  }
}

fn figures(valley: Valley, log: Logbook, id: TeamId) -> List<Text> {
  journey = log.journey(id)
  time = clock(ticks.whole_seconds(journey.ticks))
  finds = if journey.finds == 0 { "no finds" } else { journey.finds.with_noun("find") }
  if valley.is_home(id) {
    return ["Home in {time}", "{ordinal(log.place(journey))} of {log.journeys.size}", finds]
  }

  paces = valley.distance_from_home(id).round().to_int() else panic("a leader is on the map")
  ["Out {time}", "{paces.with_noun("pace")} from the door", finds]
}

table activity(is_home: Bool, is_on_scent: Bool, is_singing: Bool) -> Doing {
  true | _    | _    => :home
  _    | true | _    => :surging
  _    | _    | true => :singing
  _    | _    | _    => :casting
}

pub fn Leader.news(self) -> Text {
  match @doing {
    :casting => "Casting about for {@smell.label}."
    :singing => "Singing."
    :surging => "Smells {@smell.label}! Tails up."
    :home => "Home. Another pot goes on the stove."
  }
}
