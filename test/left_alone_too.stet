// Plays two more untouched storms. They'd take left_alone.stet over a minute.
import ./storms

fn main() -> u8 { storms.play_all([(7, :still), (42, :still)]) }
