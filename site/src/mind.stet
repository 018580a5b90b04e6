// What a lead dog has in mind. It's told only whether a speck of home has reached its nose, and
// whether its way is barred. It never learns where it is, or where home is. Times are in ticks.

// A dog trusts a whiff for `memory`. Once that has run out, its first cast lasts `first_cast`, and
// it stands for `pause` at each turn. `pace` is its speed as a percentage of an ordinary dog's.
pub table Habit | memory: Int | first_cast: Int | pause: Int | pace: Int | description: Str {
  steady        | 36          | 30              | 0          | 100       | "never hurries and never stops"
  headlong      | 60          | 40              | 0          | 115       | "bolts at the faintest whiff, and overshoots"
  fussy         | 22          | 20              | 0          | 105       | "wants to smell everything twice"
  roving        | 34          | 64              | 0          | 110       | "likes to see what's over there"
  musical       | 40          | 44              | 18         | 105       | "stops to sing at every turn"
  elderly       | 50          | 32              | 0          | 85        | "has done this for eleven winters"
}

// This is long enough for the slowest dog to cross the whole valley.
pub const longest_cast = 1600

pub type Side = left | right

// `trust` is how much longer the last whiff will be followed. `cast` is the length of the present
// run across the wind, which goes to `side`, and `run` is how much of it is done.
pub type Mind {
  pub readonly habit: Habit,
  pub readonly trust: Int,
  pub readonly side: Side,
  pub readonly cast: Int,
  pub readonly run: Int,
}
  claim 0 <= @trust <= @habit.memory
  claim 0 <= @run < @cast <= longest_cast

pub type Cast = Int where 1 <= it <= longest_cast

// A dog that has smelled nothing yet, and is halfway through a cast.
pub fn Mind.new(habit: Habit, side: Side, cast: Cast) -> Mind {
  claim result.trust == 0 and result.habit == habit

  Mind { habit, trust: 0, side, cast, run: cast / 2 }
}

pub fn Mind.is_on_scent(self) -> Bool { @trust > 0 }

pub fn Mind.is_singing(self) -> Bool {
  claim not (result and @is_on_scent())

  @trust == 0 and @cast > @habit.first_cast and @run < @habit.pause
}

// Lets one tick pass. `whiff` is the side of the nose that a speck of home touched, if one did.
pub fn Mind.tick(edit self, whiff: Side?, is_barred: Bool) {
  spec is_casting = whiff is none and old @trust == 0
  spec must_turn = is_barred or old @run + 1 == old @cast

  claim @habit == old @habit
  claim @trust == (if whiff is none { max(old @trust - 1, 0) } else { @habit.memory })

  // The search begins again after each whiff, with a short cast to the side that it came from.
  claim if whiff is some(side) { @side == side and @cast == @habit.first_cast and @run == 0 }

  // That cast is still to come when its trust runs out.
  claim if whiff is none and old @trust > 0 {
    @side == old @side and @cast == old @cast and @run == old @run
  }

  // A lost dog can't run one way for ever, or keep to one strip of snow.
  claim if is_casting and must_turn {
    @side != old @side and @run == 0 and (@cast > old @cast or @cast == longest_cast)
  }

  claim if is_casting and not must_turn {
    @side == old @side and @run == old @run + 1 and @cast == old @cast
  }

  if whiff is some(side) {
    (@trust, @side, @cast, @run) = (@habit.memory, side, @habit.first_cast, 0)
  } else if @trust > 0 {
    @trust -= 1
  } else if is_barred or @run + 1 == @cast {
    @side = if @side == :left { :right } else { :left }
    (@cast, @run) = (min(@cast * 3 / 2 + 10, longest_cast), 0)
  } else {
    @run += 1
  }
}

// Whatever a dog has been through, it's on the scent exactly when it has had a whiff lately.
// Nothing on the page calls this, which is here to carry that claim over a whole journey.
pub fn after_journey(habit: Habit, journey: [(Side?, Bool)]) -> Mind {
  claim result.is_on_scent() == (any tick in 0..journey.size {
    journey[tick].0 is not none and journey.size - tick <= habit.memory
  })

  var mind = Mind(habit, :left, 1)
  for now, (whiff, is_barred) in journey {
    invariant every tick in 0..now {
      journey[tick].0 is none or mind.trust > habit.memory - (now - tick)
    }

    invariant mind.trust == 0
      or (any tick in 0..now {
        journey[tick].0 is not none and mind.trust == habit.memory - (now - tick) + 1
      })

    mind.tick(whiff, is_barred)
  }

  mind
}
