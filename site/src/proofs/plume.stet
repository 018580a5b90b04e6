// Why the strips hide no speck from a nose, however the floats round.
part of plume

proof fn touching_is_near(nose: Vec2, speck: Vec2) {
  require is_at_nose(nose, speck), 0 <= nose.x <= field.width

  claim nose.x - strip_reach <= speck.x <= nose.x + strip_reach

  (east, south) = (speck.x - nose.x, speck.y - nose.y)
  prove -1.8 <= east <= 1.8
}

proof fn touching_shares_a_strip(nose: Vec2, speck: Speck) {
  spec strip = strip_of(closest_pass(nose, speck).x)
  claim if touches(nose, speck) and 0 <= nose.x <= field.width {
    strip_of(nose.x - strip_reach) <= strip <= strip_of(nose.x + strip_reach)
      and strips_crossed(speck).0 <= strip <= strips_crossed(speck).1
  }

  if touches(nose, speck) and 0 <= nose.x <= field.width {
    (start, pass) = (speck.ago(speck.flight()), closest_pass(nose, speck))
    touching_is_near(nose, pass)
    strips_are_in_order(nose.x - strip_reach, pass.x)
    strips_are_in_order(pass.x, nose.x + strip_reach)
    closest_pass_is_on_path(nose, speck)
    if start.x <= pass.x <= speck.at.x {
      strips_are_in_order(start.x, pass.x)
      strips_are_in_order(pass.x, speck.at.x)
    } else {
      strips_are_in_order(speck.at.x, pass.x)
      strips_are_in_order(pass.x, start.x)
    }
  }
}

proof fn closest_pass_is_on_path(nose: Vec2, speck: Speck) {
  require closest_pass(nose, speck).x.is_finite()

  spec (start, pass) = (speck.ago(speck.flight()), closest_pass(nose, speck))
  claim start.x <= pass.x <= speck.at.x or speck.at.x <= pass.x <= start.x
}

proof fn strips_are_in_order(west: F32, east: F32) {
  require west <= east

  claim strip_of(west) <= strip_of(east)
}
