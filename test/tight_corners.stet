// Plays two storms that bring teams close round rocks and lodges, untouched and with wild drags.
import ./storms

fn main() -> u8 {
  storms.play_all([(7, :still), (42, :still), (7, :scribbling), (42, :scribbling)])
}
