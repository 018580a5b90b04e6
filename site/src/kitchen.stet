// A household's kitchen, which knows who is home and how much it's cooking. Other modules can only
// change a Kitchen through these methods, so its rules hold whatever they do.

pub const teams_per_household = 36

// The house itself smells as much as this many specks a second, before any pot is counted.
const house_specks = 130
const pot_specks = 7

// A team's number within its household.
pub type TeamNumber = Int where 0 <= it < teams_per_household

pub type Kitchen { pub readonly is_home: List<Bool>, pub readonly pots: Int }
  where is_home.size == teams_per_household
  // One pot is on from the start, and there's another for each team that has come home.
  claim @pots == 1 + @is_home.count(is_in => is_in)

pub fn Kitchen.new() -> Kitchen {
  claim every is_in in result.is_home { not is_in }

  Kitchen { is_home: List.filled(teams_per_household, false), pots: 1 }
}

// Lets a team in, and puts a pot on for it. A team that's already home doesn't get a second.
pub fn Kitchen.welcome(edit self, team: TeamNumber) {
  claim @is_home[team]
  claim every other in 0..teams_per_household {
    other == team or @is_home[other] == (old @is_home)[other]
  }

  claim @pots == old @pots + (if old @is_home[team] { 0 } else { 1 })

  // A homecoming always leaves more to smell for those who are still out.
  claim old @is_home[team] or @specks_a_second() > old @specks_a_second()

  if @is_home[team] { return }
  @is_home[team] = true
  @pots += 1
}

pub fn Kitchen.teams_out(self) -> Int {
  claim result == teams_per_household - @is_home.count(is_in => is_in)
  claim (result == 0) == (every is_in in @is_home { is_in })

  teams_per_household + 1 - @pots
}

pub fn Kitchen.specks_a_second(self) -> Int {
  // No stove ever goes cold, and none can flood the country.
  claim 100 <= result <= 400

  house_specks + @pots * pot_specks
}
