// Plays more storms than the gate has time for: `stet run slow/many_storms.stet --release`.
import ../test/left_alone { fault_in_storm }

fn main() -> u8 {
  var faults: u8 = 0
  for seed in 4..=20 {
    if fault_in_storm(u32(seed)) is some(fault) {
      Console.print("Storm {seed}: {fault}")
      faults += 1
    }
  }

  faults
}
