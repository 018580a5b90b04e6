// A sled team, and how it steers. A leader knows what has touched its nose, the wind on its face
// and the slope under its paws. This module imports neither the country nor the scent, so that's
// all.
import shading { Vec2, clamp, direction, mix, saturate, smoothstep }
import ./mind { Mind, Side, longest_cast }
import ./ticks

// A team is a chain: the leader, two pairs of dogs, the sled's bow and its stern. Its middle is
// the second pair.
pub const joint_count = 5
pub const leader_joint = 0
pub const middle_joint = 2
pub const bow_joint = 3
pub const stern_joint = 4

// These are in paces. A muzzle reaches from a dog's middle to its nose.
pub const link: F32 = 5.4
const slackest_link: F32 = 2
pub const muzzle: F32 = 2.4

// The middles of a team's five dogs, and the two ends of its sled.
pub const place_count = 7
pub type Places = [Vec2; place_count]

// These are in paces a second, and radians a second.
const casting_speed: F32 = 15
const surging_speed: F32 = 22
const turning_speed: F32 = 2.8

// A speck that has touched the nose. `age` is in seconds, since a dog can tell warm from stale.
pub data Whiff { side: Side, age: F32 }

// All that a leader knows of the world during one tick. `bank` is the part of `slope` that's
// the valley's north or south side, which there's no way round.
pub data Senses { whiff: Whiff?, air: Vec2, slope: Vec2, bank: Vec2 }

// `before` has the joints of a tick ago. `thrill` runs from 0 to 1 as the news of a whiff passes
// back along the harness, and `since_found` is the seconds since the scent was last picked up.
// `headway` is how many more paces the leader dares to gain on the wind without another whiff.
pub type Team {
  pub readonly mind: Mind,
  pub readonly joints: [Vec2; joint_count],
  before: [Vec2; joint_count],
  pub readonly heading: Vec2,
  pub readonly thrill: F32 = 0,
  pub readonly since_found: F32 = 1000,
  pub readonly paces_run: F32 = 0,
  speed: F32 = 0,
  headway: F32 = 0,
}

pub fn Team.new(mind: Mind, at: Vec2, heading: Vec2) -> Team {
  var joints = [at; joint_count]
  for k in 0..joint_count { joints[k] = at - heading * (F32(k) * link) }
  Team { mind, joints, before: joints, heading }
}

pub fn Team.nose(self) -> Vec2 { @joints[leader_joint] + @heading * muzzle }

pub fn Team.middle(self) -> Vec2 { @joints[middle_joint] }

pub fn Team.stern(self) -> Vec2 { @joints[stern_joint] }

pub fn Team.places(self) -> Places {
  [leader, first, second, bow, stern] = @joints
  (near, far) = (abreast(leader, first), abreast(first, second))
  [leader, first - near, first + near, second - far, second + far, bow, stern]
}

// The way from a joint to one of the two dogs that run on either side of it.
pub fn abreast(ahead: Vec2, joint: Vec2) -> Vec2 {
  (ahead - joint).normalize_or_zero().perpendicular() * 1.35
}

// The team as it is, but standing where it stood before its last move.
pub fn Team.moved_back(self) -> Team { Team { ..self, joints: @before } }

pub spec fn differ_only_in_place(one: Team, other: Team) -> Bool {
  identical(one, Team { ..other, joints: one.joints })
}

// Where the joints were this many seconds ago, which has to be within the last tick.
pub fn Team.joints_at(self, lag: F32) -> List<Vec2> {
  List.filled_by(joint_count, k => @joints[k].mix(@before[k], lag / ticks.seconds))
}

// Which side of the nose a speck is on, for a dog that faces into the wind.
pub fn Team.side_of(self, speck: Vec2, air: Vec2) -> Side {
  if (speck - @nose()).dot(crosswind(air, :left)) > 0 { :left } else { :right }
}

spec fn after_thinking(mind: Mind, senses: Senses, is_barred: Bool) -> Mind {
  var later = mind
  later.tick(senses.whiff?.side, is_barred)
  later
}

pub fn Team.run(edit self, senses: Senses) {
  // A leader's mind moves on by one tick, so it keeps the rules of casting.
  claim any is_barred: Bool {
    identical(@mind, after_thinking(old @mind, senses, is_barred))
  }

  // Only a whiff renews a leader's trust, which otherwise runs down.
  claim @mind.habit == old @mind.habit
  claim @mind.trust
    == (if senses.whiff is none { max(old @mind.trust - 1, 0) } else { @mind.habit.memory })

  is_barred = crosswind(senses.air, @mind.side).dot(senses.bank) < 0
  is_found = senses.whiff is not none and not @mind.is_on_scent()
  @mind.tick(senses.whiff?.side, is_barred)
  @since_found = if is_found { 0 } else { @since_found + ticks.seconds }
  @thrill = saturate(@thrill + (if @mind.is_on_scent() { 1.3 } else { -0.9 }) * ticks.seconds)
  @turn_toward(skirt(@course(senses.air), senses.slope, @heading))
  @pull(senses.slope)

  // A stale speck has come a long way, and a warm one means that the door could be anywhere.
  @headway += @heading.dot(senses.air.normalize_or_zero()) * @speed * ticks.seconds
  if senses.whiff is some(whiff) { @headway = whiff.age * 35 - 30 }
}

spec fn after_running(team: Team, senses: Senses) -> Team {
  var runner = team
  runner.run(senses)
  runner
}

// A leader can't tell where it is. Carry a team anywhere and give it the same senses, and it
// thinks, turns and hurries just as it would have.
pub proof fn steers_alike_anywhere(team: Team, elsewhere: Team, senses: Senses) {
  spec here = after_running(team, senses)
  spec there =
    after_running(Team { ..team, joints: elsewhere.joints, before: elsewhere.before }, senses)
  claim identical(there, Team { ..here, joints: there.joints, before: there.before })
}

// Once the door is open, the leader walks toward `aim`, and slows to turn. The first `through`
// joints are already under the roof, so the household hauls those, and their harness goes slack.
pub fn Team.go_indoors(edit self, aim: Vec2, through: Int) {
  @before = @joints
  stride = casting_speed * ticks.seconds
  for k in 0..joint_count {
    gap = (if k == 0 { aim } else { @joints[k - 1] }) - @joints[k]
    if k < through {
      if gap.length() > stride * 2 { @joints[k] += gap.normalize_or_zero() * stride }
    } else if k == 0 {
      @turn_toward(gap)
      ease = smoothstep(-0.5, 1, @heading.dot(gap.normalize_or_zero()))
      @speed = mix(@speed, casting_speed * mix(0.3, 1, ease), 0.3)
      @joints[0] += @heading * (@speed * ticks.seconds)
    } else {
      @tow(k)
    }
  }

  @paces_run += (@joints[0] - @before[0]).length()
  @since_found += ticks.seconds
  @thrill = saturate(@thrill + ticks.seconds)
}

// Moves each joint from `from` on by its shove, as far as the harness lets it.
pub fn Team.give_way(edit self, shoves: [Vec2; joint_count], from: Int) {
  claim differ_only_in_place(self, old self)
  claim from == 0 or identical(@joints[0], old @joints[0])

  if from == 0 { @joints[0] += shoves[0] }
  for k in max(from, 1)..joint_count {
    @joints[k] += shoves[k]
    @hitch(k, slackest_link)
  }
}

// On the scent, a dog runs upwind and edges toward the side that it smelled. Off it, it runs across
// the wind, and gains ground while it has headway. Once it's thoroughly lost it gives ground, in
// case it has run past its own door.
fn Team.course(self, air: Vec2) -> Vec2 {
  (downwind, across) = (air.normalize_or_zero(), crosswind(air, @mind.side))
  if @mind.is_on_scent() { return (across * 0.2 - downwind).normalize_or_zero() }

  gain: F32 = if @mind.cast == longest_cast { -0.25 } else { clamp(@headway / 80, -0.5, 0.5) }
  (across - downwind * gain).normalize_or_zero()
}

fn crosswind(air: Vec2, side: Side) -> Vec2 {
  air.normalize_or_zero().perpendicular() * (if side == :left { 1 } else { -1 })
}

// Bends a course along the foot of whatever is in the way, on the side that the team is facing.
fn skirt(wanted: Vec2, slope: Vec2, heading: Vec2) -> Vec2 {
  if wanted.dot(slope) >= 0 { return wanted }
  along = slope.normalize_or_zero().perpendicular()
  way_round = if along.dot(heading + wanted * 0.5) < 0 { along * -1 } else { along }
  wanted.mix(way_round, smoothstep(0.25, 0.75, slope.length()))
}

fn Team.turn_toward(edit self, wanted: Vec2) {
  limit = turning_speed * ticks.seconds
  angle = @heading.cross(wanted).atan2(@heading.dot(wanted))
  @heading = @heading.rotate(direction(clamp(angle * 0.35, -limit, limit))).normalize_or_zero()
}

// The leader runs on, and slides back off any slope that's too steep. The rest are towed after it.
fn Team.pull(edit self, slope: Vec2) {
  gait = if @mind.is_on_scent() { surging_speed } else { casting_speed }
  @speed = mix(@speed, if @mind.is_singing() { 0 } else { gait * F32(@mind.habit.pace) / 100 }, 0.2)
  @paces_run += @speed * ticks.seconds
  @before = @joints

  // The slip has to win by a slope of 0.7, since a small boulder's foot can be as gentle as 0.76.
  slip = slope * (smoothstep(0.5, 0.7, slope.length()) * 1.5)
  @joints[0] += (@heading + slip) * (@speed * ticks.seconds)
  for k in 1..joint_count { @tow(k) }
}

// A link that has gone slack against a rock or a wall takes a few ticks to open out again.
fn Team.tow(edit self, k: Int) {
  @hitch(k, min((@before[k] - @before[k - 1]).length() + 0.5, link))
}

// Keeps a joint between `shortest` and a whole link from the one ahead of it.
fn Team.hitch(edit self, k: Int, shortest: F32) {
  gap = @joints[k] - @joints[k - 1]
  @joints[k] = @joints[k - 1] + gap.normalize_or_zero() * clamp(gap.length(), shortest, link)
}
