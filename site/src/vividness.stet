// How strongly each smell is drawn. A selected team's dogs care only for their own, so the rest
// fade.
import shading { clamp }
import ./smell { Smell }

const faded: F32 = 0.25

pub type Vividness { levels: List<F32> = List.filled(Smell.all.size, 1) }

pub fn Vividness.new() -> Vividness { Vividness {} }

pub fn Vividness.of(self, smell: Smell) -> F32 { @levels[Int(smell)] }

// Fades every smell but `only`, or with none brings them all back. A level moves by 1 a second.
pub fn Vividness.favor(edit self, only: Smell?, seconds: F32) {
  for smell in Smell.all {
    wanted: F32 = if only is none or only == smell { 1 } else { faded }
    @levels[Int(smell)] += clamp(wanted - @of(smell), -seconds, seconds)
  }
}

test "the other smells fade little by little, and come back" {
  var vividness = Vividness()
  for (only, others) in [
    (some(Smell.wool), F32(0.5)),
    (some(Smell.wool), 0.25),
    (none, 0.75),
    (none, 1),
  ] {
    vividness.favor(only, 0.5)
    expect vividness.of(:wool) == 1 and vividness.of(:salmon) == others
  }
}
