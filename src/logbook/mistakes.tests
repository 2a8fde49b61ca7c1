// Models the two refusals that a drawn logbook can run into, and takes their causes out of it.
import ./entries { clock }
import ./histories { Check, History, Kind, Run, Usage }

// A pass that ran in the same load as a failure of its kind, but at another step.
pub data Clash { load: Int, pass: Check, pass_step: Int, failure_step: Int }

pub fn clashes_in(history: History) -> List<Clash> {
  var clashes = List<Clash>()
  for load, run in history.runs {
    during = history.steps[run.first_step..].first_items(run.batch.lasts + 1)
    for kind in Kind.all {
      pass = Check { machine: run.batch.machine, kind, outcome: :passed }
      failure = Check { ..pass, outcome: :failed }
      for passed, one in during {
        for failed, other in during {
          if passed != failed and one.checks.has(pass) and other.checks.has(failure) {
            clashes.push(Clash {
              load,
              pass,
              pass_step: run.first_step + passed,
              failure_step: run.first_step + failed,
            })
          }
        }
      }
    }
  }

  clashes
}

pub fn Clash.message(self, history: History) -> Text {
  failed = clock(history.time_of(@failure_step))
  passed = clock(history.time_of(@pass_step))
  "load L{@load}: one {@pass.kind.name} test failed at {failed}, and another passed at {passed}: give tests from one load the same time"
}

// The load that a used pack is listed in, if it's another that ran between the use's own and the
// use. That contradicts the use.
pub fn rival_load(usage: Usage, runs: [Run]) -> Int? {
  listed = try load_of_pack(usage.pack, runs)
  ran_between =
    runs[listed].first_step >= runs[usage.load].first_step and runs[listed].last_step <= usage.step
  if listed != usage.load and ran_between { listed } else { none }
}

fn load_of_pack(pack: Int, runs: [Run]) -> Int? {
  var packs_so_far = 0
  for load, run in runs {
    packs_so_far += run.batch.items.size
    if pack < packs_so_far { return load }
  }

  none
}

pub fn without_clashing_passes(take history: History) -> History {
  for clash in clashes_in(history) {
    history.steps[clash.pass_step].checks.retain(check => check != clash.pass)
  }

  history
}

pub fn without_contradicted_uses(history: History) -> History {
  History {
    ..history,
    usages: history.usages.filter(usage => rival_load(usage, history.runs) is none),
  }
}
