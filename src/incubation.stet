// Tells which unread machine tests aren't due yet.
import time
import ./records { MachineTest }
import ./tables { IncubationDays, Machine, MachineId }
import ./tokyo

// A test whose result is due by the end of the day `due`, in Tokyo.
pub data Incubation { run: MachineTest, due: time.Date }

// The test is unread, and the days that its machine gives that kind haven't run out.
pub spec fn incubates(run: MachineTest, machines: Map<MachineId, Machine>, now: Moment) -> Bool {
  opaque
  run.outcome == :pending
    and machines.get(run.machine) is some(machine)
    and machine.incubation_days.get(run.kind) is some(days)
    and tokyo.day_of(now) < tokyo.day_of(run.at) + days
}

pub fn is_incubating(run: MachineTest, machines: Map<MachineId, Machine>, now: Moment) -> Bool {
  claim result == incubates(run, machines, now)

  run.outcome == :pending
    and days_for(run, machines) is some(days)
    and tokyo.days_between(run.at, now) < days
}

pub fn find_incubating(
  tests: [MachineTest],
  machines: Map<MachineId, Machine>,
  now: Moment,
) -> List<Incubation> {
  claim result.map(listed => listed.run) == tests.filter(run => incubates(run, machines, now))

  tests.filter(run => is_incubating(run, machines, now)).map(run => {
    days = days_for(run, machines) else panic("an incubating test has its days")
    Incubation { run, due: tokyo.last_day(run.at, days) }
  })
}

fn days_for(run: MachineTest, machines: Map<MachineId, Machine>) -> IncubationDays? {
  (try machines.get(run.machine)).incubation_days.get(run.kind)
}
