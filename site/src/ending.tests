// The page once everyone is home.
import shading { Vec2, vec2, white }
import test_tabs { BrowserTab, becomes_true, css, wait }
import /test/stories { alcor, eddy, pixel_of, played_out }
import ./helpers {
  alcors_story, develop, drag, eddys_story, headline, hurry_to_the_end, look, open_storm, phone,
  resize, shown_card, small_phone, tap, whole_view,
}
import ./layout { covered_lodges, layout_faults, panel_boxes }
import ./lens { Lens }
import ./smell { Smell }
import ./valley { TeamId, Valley }

with test_tabs

const squall = TeamId { smell: :bilberry, number: 33 }

// This counts as bending the wind, but is too far downwind to matter to a team that's near home.
fn touch_the_wind(tab: BrowserTab) { drag(tab, [vec2(800, 400), vec2(800, 380)]) }

test "README.md's example plays as it's told there" {
  set_time_limit(15m)
  tab = open_storm(eddys_story)
  wait(200ms)
  expect headline(tab) == "3 of 36 salmon teams still out"
  expect hurry_to_the_end(tab) == ["Everyone is home in 1:27.", "They found their own way."]
  tab.press("f")
  wait(200ms)
  expect shown_card(tab) == "Eddy (salmon): Home in 1:27, 3rd of 3, 6 finds"
}

test "a kitchen's button and a tap choose a thread, which is bright while the others dim" {
  set_time_limit(15m)
  tab = open_storm("/?seed=42&out=12")
  hurry_to_the_end(tab)
  expect headline(tab) == "Everyone is home in 1:44."
  expect tab.is_disabled(css("button", showing: "salmon"))
  touch_the_wind(tab)
  wait(4s)
  expect tab.texts(css(".verdict")) == ["They found their own way."]
  tab.press("p")
  wait(1s)

  model = played_out(Valley(42, out: 12))
  points = model.thread(squall).points[1..].filter(point => point.at.x > 300)
  other = model.thread(alcor).points
    .filter(point => point.thrill == 1 and points.all(own => (own.at - point.at).length() > 12))
  develop(tab)
  undimmed = other.sum(point => look(tab, point.at).total())

  tab.click(css("button", showing: "bilberry jam"))
  develop(tab)
  expect shown_card(tab) == "Squall (bilberry jam): Home in 1:07, 9th of 12, 6 finds"
  expect other.size > 3
    and other.sum(point => look(tab, point.at).total()) + other.size * 10 < undimmed
  for k in 0..points.size - 1 by 5 {
    seen = look(tab, points[k].at.mix(points[k + 1].at, 0.5))
    expect seen.b > 190

    // Where the two kinds of stretch meet or cross, either may be on top.
    near = points.filter(point => (point.at - points[k].at).length() < 16)
    if near.all(point => point.thrill >= 0.5) { expect seen.r < 140 }
    if near.all(point => point.thrill < 0.5) { expect seen.r > 190 }
  }

  tap(tab, pixel_of(other[0].at, whole_view(tab)))
  wait(100ms)
  expect shown_card(tab) == "Alcor (bilberry jam): Home in 0:18, 2nd of 12, 2 finds"
}

test "an upright phone shows every lodge, and the chosen thread reaching its door" {
  set_time_limit(30m)
  watch_eddy_in([small_phone, phone])
}

test "a wide window shows every lodge, and the chosen thread reaching its door" {
  set_time_limit(45m)
  watch_eddy_in([vec2(568, 320), vec2(844, 390), vec2(1280, 640)])
}

fn watch_eddy_in(sizes: [Vec2]) {
  model = played_out(Valley(42, out: 3, only: :salmon))
  var opening_views = List<Lens>()
  tab = open_storm(eddys_story, sizes[0])
  tab.press("p")
  for size in sizes {
    show_in(tab, size)
    lens = whole_view(tab, size)
    opening_views.push(lens)
    expect covered_lodges(panel_boxes(tab), lens, model.land) == []
    expect Smell.all.all(smell => not look(tab, model.land.lodge(smell), lens).is_snow())
  }

  tab.press("p")
  hurry_to_the_end(tab)
  wait(4s)
  tab.click(css("button", showing: "salmon"))

  // The sled was farther off than this when Eddy was let in.
  door = model.land.door(:salmon)
  last_stretch = model.thread(eddy).points.filter(point => 4 < (point.at - door).length() < 28)
  for k, size in sizes {
    show_in(tab, size)
    (lens, heading) = (whole_view(tab, size), tab.bounding_box(css("header")))
    expect shown_card(tab) == "Eddy (salmon): Home in 1:27, 3rd of 3, 6 finds"
    expect covered_lodges(panel_boxes(tab), lens, model.land) == [] and lens == opening_views[k]
    expect last_stretch.size >= 3 and last_stretch.all(point => {
      F64(pixel_of(point.at, lens).y) > heading.y + heading.height
        and look(tab, point.at, lens).is_near(Smell.salmon.color().mix(white, 0.08))
    })
  }

  expect tab.texts(css("button:enabled .smell")) == ["salmon"]
}

fn show_in(tab: BrowserTab, size: Vec2) {
  resize(tab, size)
  develop(tab)
}

// One team is out, and this ends in the frame in which its door opens.
fn play_with_a_drag(tab: BrowserTab) {
  tab.press("t")
  touch_the_wind(tab)
  tab.press("h")
  for _ in 0..600 {
    if tab.has_text(css(".count"), "Everyone is home") { return }
    wait(100ms)
  }
}

test "the comparison is worked out even while paused, and another storm has none of it" {
  set_time_limit(15m)
  tab = open_storm(alcors_story)
  play_with_a_drag(tab)
  tab.press("p")
  expect tab.texts(css(".verdict")) == ["Working out whether you helped…"]
  wait(300ms)
  expect headline(tab) == "Everyone is home in 0:18."
  expect tab.texts(css(".verdict")) == List.filled(2, "The same as left alone (0:18)")
  expect layout_faults(tab, :whole_valley) == []

  // The same story is played again untouched, by way of another storm.
  tab.press("n")
  expect headline(tab) == "288 of 288 teams still out"
  expect tab.count(css("aside")) == 0 and not tab.has_text(css("header"), "left alone")
  tab.back()
  expect becomes_true(1m, () => tab.has_text(css(".count"), "Everyone is home"))
  tab.press("f")
  wait(300ms)
  expect tab.texts(css(".verdict")) == ["They found their own way."]
}

test "a comparison that's still being worked out never reaches the next storm" {
  set_time_limit(15m)
  tab = open_storm(alcors_story)
  play_with_a_drag(tab)
  expect tab.texts(css(".verdict")) == ["Working out whether you helped…"]
  tab.press("f")
  tab.press("n")
  wait(500ms)
  expect tab.count(css("aside")) == 0 and not tab.has_text(css("header"), "helped")
  tab.press("p")
  tab.press("f")
  wait(3s)
  expect tab.has_text(css("aside"), "Out 0:0") and not tab.has_text(css("main"), "left alone")
}

// Eddy is out. With no kitchen it would be Alcor, who takes 0:18.
test "a kitchen's story is compared with that same kitchen's, left alone" {
  set_time_limit(15m)
  tab = open_storm("/?seed=42&kitchen=salmon&out=1")
  play_with_a_drag(tab)
  wait(300ms)
  expect tab.texts(css(".verdict")) == List.filled(2, "The same as left alone (0:42)")
}
