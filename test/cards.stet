// Reads the leaders' cards, for the scripts that watch whole stories.
import /site/src/names
import /site/src/report { Report }
import /site/src/world { World }

// Prints what was seen, says where it isn't what it should have been, and returns an exit code.
pub fn compare(readings: [(Text, Text)]) -> u8 {
  var code: u8 = 0
  for (seen, expected) in readings {
    Console.print(seen)
    if seen != expected {
      Console.print("  That should have been: {expected}")
      code = 1
    }
  }

  code
}

pub fn card(news: Report) -> Text {
  leader = news.followed else return "nobody"
  "{leader.name} ({leader.smell.label}): {leader.figures.join(", ")}"
}

pub fn card_of(name: Str, world: World) -> Text {
  id = world.logbook.arrivals(none).first_where(id => names.leader(id.smell, id.number) == name)
  card(Report(world.valley, world.logbook, id, none))
}

pub fn without_finds(words: Str) -> Text { words.cut_last(',').0 }
