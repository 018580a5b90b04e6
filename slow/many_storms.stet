// Plays more storms than the gate has time for: `stet run slow/many_storms.stet --release`.
import ../test/storms { Hand }

fn main() -> u8 {
  hands = Hand.all.filter(hand => hand != :still)
  left_alone = List.filled_by(17, k => (u32(4 + k), Hand.still))
  dragged = List.filled_by(16, k => (u32(4 + k), hands[k % hands.size]))
  storms.play_all(left_alone + dragged)
}
