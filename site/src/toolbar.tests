import shading { vec2 }
import test_tabs { css, wait }
import /test/stories { valley_after }
import ./helpers { alcors_story, headline, is_on, open_storm, shown_card, small_phone, whole_view }
import ./names

with test_tabs

test "the storm can be paused, hurried and swapped for another" {
  set_time_limit(8m)
  tab = open_storm()
  wait(200ms)
  tab.click("Hurry")
  tab.click("Pause")
  wait(8s)
  expect headline(tab) == "288 of 288 teams still out"
  expect is_on(tab, "Pause")
  tab.press("p")
  wait(5s)
  left = valley_after(20).teams_out()
  expect left < 288 and headline(tab) == "{left} of 288 teams still out"

  tab.click("Another storm")
  wait(300ms)
  expect tab.address().contains("?seed=")
  expect headline(tab) == "288 of 288 teams still out"
}

test "another storm has no card and isn't paused, but is still hurried" {
  set_time_limit(8m)
  tab = open_storm(alcors_story)
  for key in ["p", "h", "f"] { tab.press(key) }
  wait(200ms)
  expect shown_card(tab).starts_with("Alcor") and is_on(tab, "Pause")
  tab.press("n")
  wait(200ms)
  expect headline(tab) == "288 of 288 teams still out" and tab.count(css("aside")) == 0
  expect not is_on(tab, "Pause") and is_on(tab, "Hurry")
}

test "keys follow a straggler and let it go" {
  set_time_limit(8m)
  tab = open_storm(size: small_phone)
  wait(200ms)
  tab.press("f")
  wait(200ms)
  expect tab.count(css("aside")) == 1
  tab.press("escape")
  wait(200ms)
  expect tab.count(css("aside")) == 0
}

test "holding P down pauses the storm, and leaves it paused" {
  set_time_limit(8m)
  tab = open_storm()
  wait(200ms)
  tab.key_down("p")
  tab.key_repeat("p")
  tab.key_up("p")
  expect is_on(tab, "Pause")
}

// All that shows, but for the card's figures, which run on whatever is pressed.
fn steady_words(tab: test_tabs.BrowserTab) -> List<Text> {
  figures = tab.texts(css(".figures li"))
  tab.screen().lines().filter(line => not figures.has(line)).map(line => Text(line))
}

test "every command's key does no more when it's held than when it's pressed" {
  set_time_limit(8m)
  tab = open_storm()
  wait(200ms)
  for command in commands {
    key = if command.keys.ends_with("plus") { "+" } else { command.keys }
    tab.key_down(key)
    wait(200ms)
    pressed = steady_words(tab)
    for _ in 0..2 {
      tab.key_repeat(key)
      wait(200ms)
      expect steady_words(tab) == pressed
    }

    tab.key_up(key)
  }

  expect tab.address() != "/" and is_on(tab, "Hurry")
}

// The name of the leader that T should pick, in a storm that was paused as it opened.
fn leader_nearest_to(place: shading.Vec2) -> Text {
  model = valley_after(0)
  id = model.ids_out().min_by(id => (model.team(id).middle() - place).length())
    else panic("everyone is out")
  names.leader(id.smell, id.number)
}

// A second of Shift and an arrow is 400 pixels, so where T lands tells how far in the view is.
test "+, = and - zoom once a press, and T follows the team that's nearest to the middle" {
  set_time_limit(8m)
  tab = open_storm()
  tab.press("p")
  for key in ["+", "=", "+", "-", "ctrl++", "alt+=", "meta+-"] { tab.press(key) }
  tab.key_down("=")
  tab.key_repeat("=")
  tab.key_up("=")
  wait(3s)
  tab.key_down("shift")
  tab.key_down("right")
  wait(1s)
  tab.key_up("shift")
  wait(1s)
  tab.key_up("right")
  wait(3s)
  for key in ["ctrl+t", "alt+t", "meta+t"] { tab.press(key) }
  wait(200ms)
  expect tab.count(css("aside")) == 0

  tab.press("t")
  wait(200ms)
  whole = whole_view(tab)
  leaders = [2, 3, 4].map(
    steps => leader_nearest_to(whole.center + vec2(400 * whole.pixel / F32(1.5).powi(steps), 0))
  )
  expect Set.of(leaders).size == 3 and tab.texts(css("aside h2")) == [leaders[1]]
}

test "+ zooms in, whether or not the keyboard needs Shift for it" {
  pressed = shortcuts.keys_of(KeyEvent { key: "+", shift: each(true, false) })
  expect commands.first_where(command => command.keys == pressed)?.id == zoom_in
}
