import test_tabs { css, open_tab, wait }
import /test/stories { pixel_of, played_out, valley_after }
import ./country { Country }
import ./draw/islands
import ./helpers { develop, drag, look, look_closely, open_storm, whole_view }
import ./smell { Smell }
import ./team { bow_joint, leader_joint }

with test_tabs

test "each smell streams from its own door, in a wide window or a tall one" {
  set_time_limit(8m)
  (storm, size) = each((u32(1), vec2(960, 540)), (u32(2), vec2(540, 960)))
  tab = open_storm("/?seed={storm}", size)
  develop(tab)
  (land, lens, downwind) = (Country(storm), whole_view(tab, size), vec2(3, 0))
  amber = look(tab, land.door(:woodsmoke) + downwind, lens)
  pink = look(tab, land.door(:salmon) + downwind, lens)
  violet = look(tab, land.door(:wool) + downwind, lens)
  expect amber.r > amber.g + 40 and amber.g > amber.b + 40
  expect pink.r > pink.b + 40 and pink.b > pink.g + 25
  expect violet.b > violet.r + 40 and violet.r > violet.g + 25
  expect look(tab, vec2(40, 450), lens).is_snow()
}

test "a ridge shows only as a gap in the blowing snow" {
  set_time_limit(8m)
  tab = open_storm()
  develop(tab)
  ridge = Country(1).rocks[..7].max_by(rock => rock.center.x) else panic("there are no ridges")
  gap = look(tab, ridge.center)
  upwind = List.filled_by(12, k => vec2(60, F32(k) * 70 + 50))
  snow = upwind.map(place => look(tab, place))
  expect gap.is_snow() and snow.all(seen => seen.is_snow())
  expect gap.r + 12 < snow.sum(seen => seen.r) / snow.size

  develop(tab)
  expect upwind.map(place => look(tab, place)) != snow
}

test "a lost team is gray, and one that's on the scent has its own household's color" {
  set_time_limit(8m)
  tab = open_storm()
  wait(8s)
  develop(tab)
  var gray = List<Bool>(), colored = List<Bool>()
  for household in valley_after(8).households {
    for number, team in household.teams {
      [.., bow, stern] = team.joints
      sled = bow.mix(stern, 0.3)
      if team.thrill == 0 and number < 4 {
        gray.push(look_closely(tab, sled).is_near(shading.srgb(0x8791a0)))
      }

      // The page is a few ticks on from the model, so this leaves out a team that's about to fade.
      if team.thrill == 1 and team.mind.trust > 5 {
        colored.push(look_closely(tab, sled).is_near(household.smell.color() * 0.72))
      }
    }
  }

  // A few sleds are behind other teams.
  for found in [gray, colored] {
    expect found.size > 10 and found.count(is_right => is_right) * 10 >= found.size * 8
  }
}

// A door stands open for two and a half seconds, and has shut by four unless a sled has held it.
// This gives none in between, with some room for the few ticks that the page is ahead of a model.
fn is_door_open(household: Household, time: F32) -> Bool? {
  since = time - (household.opened_at else return false)
  if since < 2 {
    true
  } else if since > 4 and household.door_openness(time) == 0 {
    false
  } else {
    none
  }
}

// Whether some door is wide open, and none is swinging shut.
fn are_doors_clear(model: valley.Valley) -> Bool {
  doors = model.households.map(household => is_door_open(household, model.time()))
  doors.has(true) and not doors.has(none)
}

test "a homecoming opens its own door, and leaves a dog asleep in the yard" {
  set_time_limit(8m)
  var model = valley_after(0), elapsed = 0s
  while model.teams_out() > 286 or not are_doors_clear(model) {
    model.step()
    elapsed += 50ms
  }

  tab = open_storm()
  wait(elapsed + 100ms)
  develop(tab)
  for household in model.households {
    lodge = model.land.lodge(household.smell)
    has_opened = household.opened_at is not none
    is_lit = not look(tab, lodge - vec2(24, 0)).is_snow()
    expect is_door_open(household, model.time()) == is_lit
    bed = lodge + shading.direction(0.85) * 18.5
    expect look_closely(tab, bed).is_near(household.smell.color() * 0.72) == has_opened
    expect not look_closely(tab, lodge).is_snow() and look(tab, lodge - vec2(11, 0)).is_snow()
  }
}

test "a drag carries a smell to where the gale would never take it" {
  set_time_limit(8m)
  land = Country(1)
  door =
    Smell.all.map(smell => land.door(smell)).min_by(at => at.y) else panic("there are no doors")
  north_of_village = List.filled_by(50, k => door + vec2(F32(k) * 2 - 20, -110))
  tab = open_storm()
  develop(tab)
  expect north_of_village.all(place => look(tab, place).is_snow())

  x = pixel_of(door, whole_view(tab)).x
  drag(tab, List.filled_by(13, k => vec2(x, 260 - F32(k) * 20)))
  wait(2s)
  develop(tab)
  expect north_of_village.any(place => not look(tab, place).is_snow())
}

test "from close up, a followed team has five dogs, a sled and a thread behind it" {
  set_time_limit(8m)
  tab = open_storm()
  wait(4s)
  tab.press("p")
  tab.press("f")
  wait(4s)
  develop(tab)

  // The same steps, in a world of the test's own, say where everything should be.
  var model = World(1)
  model.resize(helpers.window)
  model.advance(4.0)
  model.grant(:select_last(none))
  model.advance(4, speed: 0)
  (lens, id) = (model.scene().lens, model.selected else panic("everyone is still out"))
  joints = model.valley.team(id).joints_at(model.scene().lag)
  expect look_closely(tab, joints[leader_joint], lens).is_dark()
  expect look_closely(tab, joints[bow_joint], lens).is_dark()
  for rank in 1..=2 {
    aside = (joints[rank - 1] - joints[rank]).normalize_or_zero().perpendicular()
    for side in [F32(-1), 1] {
      expect look(tab, joints[rank] + aside * (side * 1.35), lens).is_dark()
      expect not look(tab, joints[rank] + aside * (side * 3.5), lens).is_dark()
    }
  }

  points = model.valley.households[Int(id.smell)].threads[id.number].points[..6]
  on_thread = points.sum(point => look_closely(tab, point.at, lens).g)
  expect on_thread + 6 * 15 < points.sum(point => look_closely(tab, point.at + vec2(4, 3), lens).g)
}

test "the last straggler is circled, and once it's home the snow clears to a moonlit lake" {
  set_time_limit(15m)
  tab = open_storm("/?out=1")
  develop(tab)
  var model = valley.Valley(1, out: 1)
  last = model.ids_out()[0]
  for _ in 0..4 { model.step() }

  // At this moment, the larger of its two rings has spread 58% of the way.
  ring = List.filled_by(12, k => model.team(last).middle() + shading.direction(F32(k) / 2) * 25.9)
  expect ring.count(place => not look_closely(tab, place).is_snow()) >= 10

  model = played_out(model)
  tab.press("h")
  expect test_tabs.becomes_true(1m, () => tab.has_text(css(".count"), "Everyone is home in "))
  wait(4s)
  develop(tab)
  (moon, ice, shore) =
    (look(tab, vec2(1395, 205)), look(tab, vec2(1150, 130)), look(tab, vec2(290, 200)))
  expect moon.r > 190 and ice.r < 70 and ice.b < 110
  expect 90 < shore.b < 190 and shore.b > shore.r + 25
  boulders = model.land.rocks[7..].map(rock => rock.center + vec2(-0.4, -0.5) * rock.radius)
  expect boulders.count(place => look(tab, place).b > 160) * 3 > boulders.size * 2
  woods =
    islands.plant_spruces(model.land).filter(tree => 5 < tree.at.x < 100 and 5 < tree.at.y < 200)
  expect woods.size > 5

  // A spruce is dark on the side away from the moon. Where two overlap, the later one is on top.
  for tree in woods {
    top = woods.last_where(other => (other.at - tree.at).length() < other.radius / 2)
      else panic("a tree covers itself")
    expect look_closely(tab, top.at + vec2(1, 1)).b < 90
  }

  // The thread is brighter than the ground on either side of it.
  points =
    model.households[Int(last.smell)].threads[last.number].points.filter(point => point.thrill == 1)
  lit = points.count(point => {
    [vec2(0, -4), vec2(0, 4)].all(
      aside => look(tab, point.at).total() > look(tab, point.at + aside).total() + 10
    )
  })

  expect points.size > 5 and lit * 2 > points.size
}

test "the storm waits while the GPU is away, and is drawn again when it's back" {
  set_time_limit(8m)
  tab = open_storm("/?seed=nonsense")
  wait(200ms)
  tab.press("f")
  wait(200ms)
  leader = tab.texts(css("aside h2"))
  tab.lose_gpu(missing_for: 1s)
  wait(3s)
  expect leader.size == 1 and tab.texts(css("aside h2")) == leader
  tab.press("escape")
  wait(3s)
  develop(tab)
  expect not look_closely(tab, Country(1).door(:wool) + vec2(3, 0)).is_snow()
  expect look(tab, vec2(40, 450)).is_snow()
}

test "the storm goes on when the GPU has come and gone behind a hidden tab" {
  set_time_limit(8m)
  tab = open_storm()
  wait(200ms)
  tab.hide()
  tab.lose_gpu(missing_for: 1s)
  wait(10s)
  tab.show()
  tab.press("f")
  wait(200ms)
  expect tab.count(css("aside")) == 1
}

type Upset = hide | show | lose_gpu | find_gpu

// Every way for a spell with no frames to meet a spell with no GPU, and two of those inside one.
const interruptions: List<List<Upset>> = [
  [:hide, :show, :lose_gpu, :find_gpu],
  [:hide, :lose_gpu, :show, :find_gpu],
  [:hide, :lose_gpu, :find_gpu, :show],
  [:lose_gpu, :hide, :show, :find_gpu],
  [:lose_gpu, :hide, :find_gpu, :show],
  [:lose_gpu, :find_gpu, :hide, :show],
  [:hide, :lose_gpu, :find_gpu, :lose_gpu, :find_gpu, :show],
]

test "a paused storm is kept and drawn again, however it's interrupted" {
  set_time_limit(8m)
  tab = open_storm()
  tab.press("p")
  tab.press("f")
  wait(200ms)
  leader = tab.texts(css("aside h2"))
  for upsets in interruptions {
    for upset in upsets {
      match upset {
        :hide => tab.hide()
        :show => tab.show()
        :lose_gpu => tab.lose_gpu(missing_for: 1s)
        :find_gpu => wait(2s)
      }

      wait(200ms)
    }

    expect leader.size == 1 and tab.texts(css("aside h2")) == leader
  }

  tab.press("escape")
  wait(3s)
  develop(tab)
  expect tab.count(css("aside")) == 0 and look(tab, vec2(40, 450)).is_snow()
  expect not look_closely(tab, Country(1).door(:wool) + vec2(3, 0)).is_snow()
}

test "a browser with no GPU is told so" {
  expect open_tab("/").is_visible("This page needs a browser that has WebGPU.")
}
