// Compares the printed report with what someone would conclude by reading the sterilizers' logbook
// from the top. The model compares no times, and the library gets the tests shuffled.
import random
import ./findings { Status }
import ./records { Load, LoadId, MachineTest, Outcome, Pack, PackId, Records }
import ./release
import ./report
import ./samples { clinic_tables, good_pack, january, load_at }
import ./tables { Machine, MachineId, TestKind }

type Sterilizer = a | b

table Kind | days: Int {
  helix    | 1
  spore    | 3
}

// What may be wrong with a pack or its load, and where that alone would leave the pack.
table Flaw            | status: Status {
  no_contents         | :waiting
  unlisted_instrument | :waiting
  no_wrapping         | :waiting
  unchecked           | :waiting
  no_strips           | :waiting
  unread_strip        | :waiting
  no_pressure         | :waiting
  wet                 | :reprocess
  failed_strip        | :reprocess
  short_hold          | :reprocess
  wrong_cycle         | :reprocess
}

type Line =
  | next_day
  | all_tests_pass(Sterilizer)
  | one_test(Sterilizer, Kind, Outcome)
  | good_load(Sterilizer)
  | flawed_load(Sterilizer, Flaw)

// Each line takes a minute, so that a day's lines never run past midnight.
type Logbook = List<Line> where it.size <= 500

// What the reader knows so far about one kind of test on one machine.
data Standing {
  days_left: Int = 0,
  has_failed: Bool = false,
  is_unread: Bool = false,
  packs_since_pass: List<Int> = [],
}

// A pack whose wrapping isn't recorded has no shelf life to outlast.
data Shelved { status: Status, can_expire: Bool, age_in_days: Int = 0 }

fn Shelved.worsen(edit self, status: Status) {
  if @status != :reprocess { @status = status }
}

// Each load has one pack. Returns their statuses in order.
fn read_logbook(lines: Logbook) -> List<Status> {
  var standings = [[Standing {}, Standing {}], [Standing {}, Standing {}]]
  var shelf = List<Shelved>()
  for line in lines {
    match line {
      :next_day => {
        for edit machine in standings {
          for edit standing in machine { standing.days_left -= 1 }
        }

        for edit pack in shelf { pack.age_in_days += 1 }
      }
      :all_tests_pass(machine) => for kind in Kind.all {
        standings[Int(machine)][Int(kind)] = Standing { days_left: kind.days }
      }
      :one_test(machine, kind, outcome) => {
        edit standing = standings[Int(machine)][Int(kind)]
        match outcome {
          :passed => standing = Standing { days_left: kind.days }
          :pending => standing.is_unread = true
          :failed => {
            standing.has_failed = true
            for pack in standing.packs_since_pass { shelf[pack].worsen(:reprocess) }
          }
        }
      }
      :good_load(machine) | :flawed_load(machine, _) => {
        var pack = Shelved {
          status: if line is :flawed_load(_, flaw) { flaw.status } else { :released },
          can_expire: line is not :flawed_load(_, :no_wrapping),
        }

        for edit standing in standings[Int(machine)] {
          standing.packs_since_pass.push(shelf.size)
          if standing.has_failed { pack.worsen(:reprocess) }
          if standing.is_unread or standing.days_left <= 0 { pack.worsen(:waiting) }
        }

        shelf.push(pack)
      }
    }
  }

  shelf.map(pack => if pack.can_expire and pack.age_in_days >= 14 {
    Status.reprocess
  } else {
    pack.status
  })
}

fn Flaw.apply(self, edit pack: Pack, edit load: Load) {
  match self {
    :no_contents => pack.contents.clear()
    :unlisted_instrument => pack.contents["laser"] = 1
    :no_wrapping => pack.wrapping = none
    :unchecked => pack.condition = :unchecked
    :no_strips => pack.strips.clear()
    :unread_strip => pack.strips[0].outcome = :pending
    :no_pressure => load.readings.lowest_kpa = none
    :wet => pack.condition = :wet
    :failed_strip => pack.strips[1].outcome = :failed
    :short_hold => load.readings.hold_seconds = 200
    :wrong_cycle => load.cycle = "N134"
  }
}

fn print_report(lines: Logbook, seed: u64) -> Text {
  var clinic = Records { tables: clinic_tables() }
  for machine in Sterilizer.all {
    clinic.tables.machines[MachineId(machine.name)] = Machine {
      tests: Map.of_pairs([("helix", 1), ("spore", 3)]),
    }
  }

  var at = january("01 08:55")
  for line in lines {
    at += 1m
    match line {
      :next_day => at += 24h
      :all_tests_pass(machine) => for kind in Kind.all {
        clinic.machine_tests.push(test_record(machine, kind, at, :passed))
      }
      :one_test(machine, kind, outcome) =>
        clinic.machine_tests.push(test_record(machine, kind, at, outcome))
      :good_load(machine) | :flawed_load(machine, _) => {
        number = "{clinic.packs.size}"
        var pack = Pack { ..good_pack(), load: LoadId(number) }
        var load = Load {
          ..load_at("01 09:00"),
          machine: MachineId(machine.name),
          started: at,
          finished: at + 30s,
        }

        if line is :flawed_load(_, flaw) { flaw.apply(edit pack, edit load) }
        clinic.loads[LoadId(number)] = load
        clinic.packs[PackId(number)] = pack
      }
    }
  }

  var rng = random.new(seed)
  rng.shuffle(edit clinic.machine_tests)
  report.render(release.assess(clinic, at + 1m))
}

fn test_record(machine: Sterilizer, kind: Kind, at: Moment, outcome: Outcome) -> MachineTest {
  MachineTest { machine: MachineId(machine.name), kind: TestKind(kind.name), at, outcome }
}

fn packs_under(heading: Str, printed: Str) -> List<Int> {
  section = printed.split_text("\n\n").first_where(text => text.starts_with(heading))
    else panic("no such heading")
  section.lines().filter_map(line => line.trim().to_int())
}

test "the report lists each pack once, under the status that the logbook gives it" (
  lines: Logbook,
  seed: u64,
) {
  statuses = read_logbook(lines)
  printed = print_report(lines, seed)
  numbers = List.filled_by(statuses.size, number => Int(number))
  expect packs_under("Released", printed) == numbers.filter(pack => statuses[pack] == :released)
  expect packs_under("Waiting", printed) == numbers.filter(pack => statuses[pack] == :waiting)
  expect packs_under("Due", printed) == numbers.filter(pack => statuses[pack] == :reprocess)
}
