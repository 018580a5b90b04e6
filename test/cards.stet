// Reads a leader's card as one line, which is the same for every test and script.
import /site/src/names
import /site/src/report { Report }
import /site/src/smell { Smell }
import /site/src/world { World }

pub fn card_line(name: Str, smell: Smell, figures: [Text]) -> Text {
  "{name} ({smell.label}): {figures.join(", ")}"
}

pub fn card(news: Report) -> Text {
  leader = news.leader else return "nobody"
  card_line(leader.name, leader.smell, leader.figures)
}

pub fn card_of(name: Str, world: World) -> Text {
  id = world.logbook.arrivals(none).first_where(id => names.leader(id.smell, id.number) == name)
  card(Report(world.valley, world.logbook, id, none))
}

pub fn without_finds(words: Str) -> Text { words.cut_last(',').0 }

// For a script, this prints what was seen, says where it isn't what it should have been, and
// returns an exit code.
pub fn compare(readings: [(Text, Text)]) -> u8 {
  var code: u8 = 0
  for (seen, expected) in readings {
    Console.print(seen)
    if seen != expected {
      Console.print("  That should have been: {expected}")
      code = 1
    }
  }

  code
}
