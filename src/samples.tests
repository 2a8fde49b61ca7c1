// Records for the tests to start from.
import time
import ./records { Load, MachineTest, Outcome }

// A time in Tokyo in January 2027, such as "08 09:00".
pub fn january(day_and_time: Str) -> Moment {
  time.parse("2027-01-{day_and_time.replace(" ", "T")}:00+09:00") else panic("that's a time")
}

// A good load that takes 45 minutes.
pub fn load_at(start: Str) -> Load {
  Load { machine: "A", started: january(start), finished: january(start) + 45m }
}

pub fn helix(at: Str, outcome: Outcome) -> MachineTest {
  MachineTest { machine: "A", kind: "helix", at: january(at), outcome }
}
