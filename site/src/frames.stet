// Waits for the browser's frames, and times them.
import browser

// A hidden tab gets no frames, so a gap between two counts for no more than this many seconds.
const longest_frame = 0.1

// `last_frame` is in milliseconds.
pub type Stopwatch { last_frame: F64 }

pub fn start_stopwatch() -> Stopwatch { Stopwatch { last_frame: await Window.next_frame() } }

// Returns the seconds since the last frame.
pub fn Stopwatch.next_frame(edit self) -> F32 {
  now = await Window.next_frame()
  seconds = F32(min((now - @last_frame) / 1000.0, longest_frame))
  @last_frame = now
  seconds
}
