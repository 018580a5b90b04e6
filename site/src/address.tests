// The stories that the page's address chooses.
import test_tabs { BrowserTab, css, wait }
import ./helpers { eddys_story, headline, open_storm, shown_card }

with test_tabs

fn usable_kitchens(tab: BrowserTab) -> List<Text> { tab.texts(css("button:enabled .smell")) }

test "the heading names the kitchen that the address does, and counts its teams alone" {
  set_time_limit(8m)
  tab = open_storm("/?seed=42&kitchen=salmon")
  tab.press("p")
  tab.press("f")
  wait(200ms)
  expect headline(tab) == "36 of 36 salmon teams still out" and usable_kitchens(tab) == ["salmon"]
  expect tab.texts(css("aside h2")) == ["Sockeye"]
  expect tab.texts(css(".figures li"))[1] == "1,463 paces from the door"

  for (address, words) in [
    ("/?seed=7&kitchen=wet-wool&out=100", "36 of 36 wet wool teams still out"),
    ("/?seed=42&out=12&kitchen=trout", "12 of 288 teams still out"),
    ("/?seed=42&out=12&kitchen=Salmon", "12 of 288 teams still out"),
    ("/?seed=42&out=12&kitchen=", "12 of 288 teams still out"),
    ("/?seed=7&kitchen=wet-wool&out=0", "Everyone is home."),
  ] {
    tab.visit(address)
    tab.set_gpu_drawing(false)
    wait(200ms)
    expect headline(tab) == words
  }

  expect tab.texts(css(".verdict")) == ["Nobody went out."] and usable_kitchens(tab) == []
}

test "N starts a whole storm, and going back begins the kitchen's story again" {
  set_time_limit(8m)
  tab = open_storm(eddys_story)
  tab.press("f")
  wait(1.5s)
  expect headline(tab) == "3 of 36 salmon teams still out"
    and tab.has_text(css("aside"), "Out 0:01")
  tab.press("n")
  wait(200ms)
  expect headline(tab) == "288 of 288 teams still out" and not tab.address().contains("kitchen")
  tab.back()
  tab.press("f")
  wait(200ms)
  expect headline(tab) == "3 of 36 salmon teams still out"
    and tab.has_text(css("aside"), "Out 0:00")
}

// A test's random numbers are always the same, and this is the seed that N comes up with first. So
// the page moves between the two addresses without being loaded again.
const next_seed = 896_137

test "going back or forward to an address that differs only in its kitchen starts afresh" {
  set_time_limit(8m)
  tab = open_storm("/?seed={next_seed}&kitchen=seaweed-soup")
  tab.press("n")
  expect tab.address() == "/?seed={next_seed}"
  for is_back in [true, false] {
    tab.press("f")
    wait(1.5s)
    expect tab.has_text(css("aside"), "Out 0:01")
    if is_back { tab.back() } else { tab.forward() }
    wait(200ms)
    teams = if is_back { "36 of 36 seaweed soup teams" } else { "288 of 288 teams" }
    expect headline(tab) == "{teams} still out" and tab.count(css("aside")) == 0
  }
}

test "a seed may be any u32, and a number that's out of range is ignored" {
  set_time_limit(15m)
  tern = "Tern (seaweed soup): Out 0:00, 1,444 paces from the door, no finds"
  tab = open_storm()
  for (address, farthest) in [
    ("/", tern),
    ("/?seed=-1", tern),
    ("/?seed=4294967296", tern),
    ("/?out=-1", tern),
    ("/?seed=4294967295", "Smelt (salmon): Out 0:00, 1,467 paces from the door, no finds"),
    ("/?seed=0", "Comet (bilberry jam): Out 0:00, 1,435 paces from the door, no finds"),
  ] {
    tab.visit(address)
    tab.set_gpu_drawing(false)
    tab.press("p")
    tab.press("f")
    wait(200ms)
    expect headline(tab) == "288 of 288 teams still out" and shown_card(tab) == farthest
  }
}
