// Compares the printed report with what someone would conclude by reading the sterilizers' logbook
// from the top. The files in logbook/ draw the logbooks, model the rules, write the records and
// read the report.
import ./answers { bad_record_in, refusal_of, report_on }
import ./findings { Status }
import ./logbook/entries { Entry, entries_if_any, entries_under }
import ./logbook/histories { History, Logbook, Needs, Policy, Treatment, history_of }
import ./logbook/mistakes {
  clashes_in, rival_load, without_clashing_passes, without_contradicted_uses,
}
import ./logbook/model { Verdict, incomplete_kit, read_logbook }
import ./logbook/writing { recorded_use, write_records }
import ./records { LoadId }
import ./refusals { BadRecord }

// The logbook without all that would have its records refused.
fn accepted_history_of(lines: Logbook, policy: Policy) -> History {
  without_contradicted_uses(without_clashing_passes(history_of(lines, policy)))
}

fn print_report(history: History, needs: Needs, seed: u64) -> Text {
  report_on(records.from_json(write_records(history, needs, seed)), history.report_time())
}

fn entries_with(status: Status, verdicts: [Verdict]) -> List<Entry> {
  verdicts.filter(verdict => verdict.status == status).map(verdict => verdict.entry)
}

test "the report lists each pack once, with the status and reasons that the logbook gives it" (
  lines: Logbook,
  policy: Policy,
  needs: Needs,
  seed: u64,
) {
  history = accepted_history_of(lines, policy)
  verdicts = read_logbook(history).verdicts()
  printed = print_report(history, needs, seed)
  expect entries_under("Released", printed) == entries_with(:released, verdicts)
  expect entries_under("Waiting", printed) == entries_with(:waiting, verdicts)
  expect entries_under("Due for reprocessing", printed) == entries_with(:reprocess, verdicts)
}

test "the report lists the kits that the logbook leaves incomplete" (
  lines: Logbook,
  policy: Policy,
  needs: Needs,
  seed: u64,
) {
  history = accepted_history_of(lines, policy)
  verdicts = read_logbook(history).verdicts()
  expect entries_under("Incomplete kits", print_report(history, needs, seed))
    == Treatment.all.filter_map(kit => incomplete_kit(kit, needs, verdicts))
}

test "the report lists each failed test, with the passes on either side of it" (
  lines: Logbook,
  policy: Policy,
  needs: Needs,
  seed: u64,
) {
  history = accepted_history_of(lines, policy)
  listed = entries_under("Failed machine tests", print_report(history, needs, seed))
  expected = read_logbook(history).doubts.map(doubt => doubt.entry())
  expect listed.sorted_by(entry => entry.title[..]) == expected.sorted_by(entry => entry.title[..])
}

test "the report lists the tests that are still in the incubator" (
  lines: Logbook,
  policy: Policy,
  needs: Needs,
  seed: u64,
) {
  history = accepted_history_of(lines, policy)
  listed = entries_if_any("Incubating machine tests", print_report(history, needs, seed))
  expected = read_logbook(history).incubator.map(culture => culture.entry())
  expect listed.sorted_by(entry => entry.title[..]) == expected.sorted_by(entry => entry.title[..])
}

test "the report lists the visits that used a pack from a recalled load" (
  lines: Logbook,
  policy: Policy,
  needs: Needs,
  seed: u64,
) {
  history = accepted_history_of(lines, policy)
  expect entries_if_any("Visits to follow up", print_report(history, needs, seed))
    == read_logbook(history).follow_ups()
}

test "a use is refused if the logbook has its pack in a load that ran in between" (
  lines: Logbook,
  policy: Policy,
  needs: Needs,
  seed: u64,
) {
  history = accepted_history_of(lines, policy)
  var clinic = records.from_json(write_records(history, needs, seed))
  for usage in history_of(lines, Policy { ..policy, records_uses: true }).usages {
    rival = rival_load(usage, history.runs) else continue
    clinic.uses.push(recorded_use(usage))
    expect bad_record_in(clinic, history.report_time())
      == BadRecord.bad_use(recorded_use(usage), :pack_in_later_load(LoadId("L{rival}")))
    _ = clinic.uses.pop()
  }
}

test "the records are refused just if a pass clashes with a failure in one load" (
  lines: Logbook,
  policy: Policy,
  needs: Needs,
  seed: u64,
) {
  history = without_contradicted_uses(history_of(lines, policy))
  messages = clashes_in(history).map(clash => clash.message(history))
  clinic = records.from_json(write_records(history, needs, seed))
  match refusal_of(clinic, history.report_time()) {
    some(message) => expect messages.has(message)
    none => expect messages == []
  }
}
