// Plays whole storms that begin with two minutes of wild drags, every which way.
import ./storms

fn main() -> u8 {
  storms.play_all([(1, :scribbling), (7, :scribbling), (42, :scribbling)])
}
