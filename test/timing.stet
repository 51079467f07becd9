// A clock for the scripts that compare speeds.

import unix

// In microseconds of CPU time, which other programs don't add to.
pub fn timed<E>(work: fn() fails E) -> Int fails E {
  start = unix.Process.read_clock(:thread)
  work()
  (unix.Process.read_clock(:thread) - start) / 1000
}
