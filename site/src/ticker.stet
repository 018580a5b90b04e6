// Turns the time that passes in frames into whole ticks.
import ./ticks

// The valley is kept up to a tick ahead of the frames, and `lag` is by how many seconds.
pub type Ticker { pub readonly lag: F32 = 0 }

pub fn Ticker.new() -> Ticker { Ticker {} }

// Lets this much of the valley's time pass, and returns how many ticks have fallen due.
pub fn Ticker.pass(edit self, seconds: F32) -> Int {
  var due = 0
  @lag -= seconds
  while @lag < 0 {
    @lag += ticks.seconds
    due += 1
  }

  due
}

test "a tick falls due as soon as any of its time has passed" {
  var ticker = Ticker()
  expect ticker.pass(0) == 0 and ticker.pass(0.01) == 1 and ticker.pass(0.03) == 0
  expect ticker.pass(0.4) == 8 and (ticker.lag - 0.01).abs() < 0.0001
}
