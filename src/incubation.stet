// Tells which unread machine tests aren't due yet.
import ./records { MachineTest }
import ./tables { IncubationDays, Machine, MachineId }
import ./tokyo

// The test is unread, and the days that its machine gives that kind haven't run out.
pub spec fn incubates(run: MachineTest, machines: Map<MachineId, Machine>, now: Moment) -> Bool {
  opaque
  run.outcome == :pending
    and machines.get(run.machine) is some(machine)
    and machine.incubation_days.get(run.kind) is some(days)
    and tokyo.day_of(now) < tokyo.day_of(run.at) + days
}

pub fn is_incubating(run: MachineTest, machines: Map<MachineId, Machine>, now: Moment) -> Bool {
  claim result == incubates(run, machines, now)

  run.outcome == :pending
    and days_for(run, machines) is some(days)
    and tokyo.days_between(run.at, now) < days
}

fn days_for(run: MachineTest, machines: Map<MachineId, Machine>) -> IncubationDays? {
  (try machines.get(run.machine)).incubation_days.get(run.kind)
}
