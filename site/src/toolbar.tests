import shading { vec2 }
import test_tabs { css, wait }
import ./helpers { open_storm, valley_after }

with test_tabs

test "the storm can be paused, hurried and swapped for another" {
  set_time_limit(8m)
  tab = open_storm()
  wait(200ms)
  tab.click("Hurry")
  tab.click("Pause")
  wait(8s)
  expect tab.texts(css(".count")) == ["288 of 288 teams still out"]
  expect tab.attribute("Pause", "aria-pressed") == "true"
  tab.press("p")
  wait(5s)
  left = valley_after(20).teams_out()
  expect left < 288 and tab.texts(css(".count")) == ["{left} of 288 teams still out"]

  tab.click("Another storm")
  wait(300ms)
  expect tab.address().contains("?seed=")
  expect tab.texts(css(".count")) == ["288 of 288 teams still out"]
}

test "keys follow a straggler and let it go, and the buttons fit on a phone" {
  set_time_limit(8m)
  tab = open_storm(size: vec2(360, 700))
  wait(200ms)
  tab.press("f")
  wait(200ms)
  for part in ["aside", ".kitchens", ".tools"] {
    box = tab.bounding_box(css(part))
    expect box.x >= 0 and box.x + box.width <= 360 and box.y + box.height <= 700
  }

  tab.press("escape")
  wait(200ms)
  expect tab.count(css("aside")) == 0
}

test "holding P down pauses the storm, and leaves it paused" {
  set_time_limit(8m)
  tab = open_storm()
  wait(200ms)
  tab.key_down("p")
  tab.key_repeat("p")
  tab.key_up("p")
  expect tab.attribute("Pause", "aria-pressed") == "true"
}

test "every command's key does no more when it's held than when it's pressed" {
  set_time_limit(8m)
  tab = open_storm()
  wait(200ms)
  for command in commands {
    tab.key_down(command.keys)
    wait(200ms)
    pressed = tab.screen()
    for _ in 0..2 {
      tab.key_repeat(command.keys)
      wait(200ms)
      expect tab.screen() == pressed
    }

    tab.key_up(command.keys)
  }

  expect tab.address() != "/" and tab.attribute("Hurry", "aria-pressed") == "true"
}
