// Plays whole storms with nobody touching the wind.
import ./storms

fn main() -> u8 { storms.play_all([(1, :still), (2, :still), (3, :still)]) }
