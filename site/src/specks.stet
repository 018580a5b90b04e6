// A list of specks that's packed as plain numbers. A browser keeps those in one block of memory,
// which is far quicker to step, and to send to the GPU, than tens of thousands of records.
import shading { Vec2, vec2 }
import ./ticks

// Each speck corkscrews down the wind. `coil` is where it is in its turn, as seen from behind, and
// `stray` is how far it leans off the wind for good.
pub data Speck { at: Vec2, velocity: Vec2, coil: Vec2, stray: F32, age: F32 }

// For how many of the last tick's seconds it has flown, which for a new speck is since its door.
pub inline fn Speck.flight(self) -> F32 {
  if @age < ticks.seconds { @age } else { ticks.seconds }
}

// Where it was this many seconds ago, within that flight.
pub inline fn Speck.ago(self, seconds: F32) -> Vec2 { @at - @velocity * seconds }

// Where it was in that flight when it was nearest to a place.
pub inline fn Speck.nearest_to(self, place: Vec2) -> Vec2 {
  since_level = (@at - place).dot(@velocity) / @velocity.length_squared()

  // A speck that's standing still gives NaN, which fails this test.
  since: F32 = if since_level > 0 { since_level } else { 0 }
  @ago(if since > @flight() { @flight() } else { since })
}

const numbers_each = 8

pub type Specks { pub readonly numbers: List<F32> }

pub fn Specks.new() -> Specks { Specks { numbers: [] } }

pub inline fn Specks.count(self) -> Size { @numbers.size / numbers_each }

pub inline fn Specks.at(self, position: Size) -> Speck { unpack(@numbers, position) }

pub fn Specks.list(self) -> List<Speck> { List.filled_by(@count(), position => @at(position)) }

pub inline fn unpack(numbers: [F32], position: Size) -> Speck {
  first = position * numbers_each
  Speck {
    at: vec2(numbers[first], numbers[first + 1]),
    velocity: vec2(numbers[first + 2], numbers[first + 3]),
    coil: vec2(numbers[first + 4], numbers[first + 5]),
    stray: numbers[first + 6],
    age: numbers[first + 7],
  }
}

pub inline fn Specks.set(edit self, position: Size, speck: Speck) {
  first = position * numbers_each
  (@numbers[first], @numbers[first + 1]) = (speck.at.x, speck.at.y)
  (@numbers[first + 2], @numbers[first + 3]) = (speck.velocity.x, speck.velocity.y)
  (@numbers[first + 4], @numbers[first + 5]) = (speck.coil.x, speck.coil.y)
  (@numbers[first + 6], @numbers[first + 7]) = (speck.stray, speck.age)
}

pub fn Specks.push(edit self, speck: Speck) {
  position = @count()
  @numbers.grow_by(numbers_each, 0)
  @set(position, speck)
}

pub fn Specks.truncate(edit self, count: Size) { @numbers.truncate(count * numbers_each) }

test "specks come back as they were packed" {
  first = Speck { at: vec2(1, 2), velocity: vec2(3, 4), coil: vec2(5, 6), stray: 7, age: 8 }
  second = Speck { ..first, age: 9 }
  var packed = Specks()
  for speck in [first, second, first] { packed.push(speck) }
  packed.truncate(2)
  expect packed.list() == [first, second]
}
