// Plays whole storms in which the wind is dragged one way for the first two minutes.
import ./storms

fn main() -> u8 { storms.play_all([(2, :westward), (2453, :southward)]) }
