// Keeps one team out until the snow has covered the start of its thread, and reads its card.
import shading { vec2 }
import /site/src/logbook { Logbook }
import /site/src/report { Report }
import /site/src/valley { Valley }
import ./cards { card }

fn main() -> u8 {
  var valley = Valley(42, out: 1), log = Logbook(valley), ticks = 0, finds = List<Int>()
  id = valley.ids_out()[0]
  while not valley.is_everyone_home() {
    // After its first find, its smell is blown the other way for nearly eleven minutes.
    if 15 <= ticks < 13_050 { valley.bend_wind(valley.land.door(id.smell), vec2(-45, 0)) }
    log.play_tick(edit valley)
    ticks += 1
    if valley.team(id).since_found == 0 { finds.push(ticks) }
  }

  seen = card(Report(valley, log, id, none))
  Console.print("{seen}, after {ticks} ticks and {finds.size} finds")
  is_covered = valley.thread(id).points.size == 1200 and finds[0] < ticks - 12_000
  is_counted = ticks / 20 == 12 * 60 + 3 and finds.size == 9
  is_shown = seen == "Alcor (bilberry jam): Home in 12:03, 1st of 1, 9 finds"
  if is_covered and is_counted and is_shown { 0 } else { 1 }
}
