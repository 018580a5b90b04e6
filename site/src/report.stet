// What the page says in words about the valley.
import ./mind { Habit }
import ./names
import ./smell { Smell }
import ./valley { TeamId, Valley }

pub type Doing = casting | singing | surging | home

pub data Leader { name: Text, smell: Smell, habit: Habit, doing: Doing }
pub data Tally { key smell: Smell, teams_out: Int, pots: Int }
pub data Report { tallies: List<Tally>, teams_out: Int, followed: Leader?, is_night: Bool }

pub fn Report.new(valley: Valley, followed: TeamId?) -> Report {
  tallies = valley.households.map(household => Tally {
    smell: household.smell,
    teams_out: household.kitchen.teams_out(),
    pots: household.kitchen.pots,
  })

  Report {
    tallies,
    teams_out: valley.teams_out(),
    followed: followed.map(id => Leader(valley, id)),
    is_night: valley.calm() > 0.25,
  }
}

fn Leader.new(valley: Valley, id: TeamId) -> Leader {
  mind = valley.team(id).mind
  doing = activity(valley.is_home(id), mind.is_on_scent(), mind.is_singing())
  Leader { name: names.leader(id.smell, id.number), smell: id.smell, habit: mind.habit, doing }
}

table activity(is_home: Bool, is_on_scent: Bool, is_singing: Bool) -> Doing {
  true | _    | _    => :home
  _    | true | _    => :surging
  _    | _    | true => :singing
  _    | _    | _    => :casting
}

pub fn Leader.news(self) -> Text {
  match @doing {
    :casting => "Casting about for {@smell.label}."
    :singing => "Singing."
    :surging => "Smells {@smell.label}! Tails up."
    :home => "Home. Another pot goes on the stove."
  }
}
