// Why the strips hide no speck from a nose, however the floats round.
part of plume

proof fn touching_is_near(nose: Vec2, speck: Vec2) {
  require is_at_nose(nose, speck), 0 <= nose.x <= field.width

  claim nose.x - strip_reach <= speck.x <= nose.x + strip_reach

  (east, south) = (speck.x - nose.x, speck.y - nose.y)
  prove -1.8 <= east <= 1.8
}

proof fn touching_shares_a_strip(nose: Vec2, speck: Vec2) {
  claim if is_at_nose(nose, speck) and 0 <= nose.x <= field.width {
    strip_of(nose.x - strip_reach) <= strip_of(speck.x) <= strip_of(nose.x + strip_reach)
  }

  if is_at_nose(nose, speck) and 0 <= nose.x <= field.width {
    touching_is_near(nose, speck)
    strips_are_in_order(nose.x - strip_reach, speck.x)
    strips_are_in_order(speck.x, nose.x + strip_reach)
  }
}

proof fn strips_are_in_order(west: F32, east: F32) {
  require west <= east

  claim strip_of(west) <= strip_of(east)
}
