import ./answers { report_on }
import ./cycles { Demand }
import ./samples { example, helix, january, morning_report, use_of }

test "the example's report" { expect report_on(example()) == morning_report }

test "a hold with no pass before it, that has ended" {
  hold = Hold { cause: helix("06 08:00", :failed), last_pass: none, next_pass: january("06 08:40") }

  expect hold_entry(hold).details
    == ["holds every load since the records began, until the pass at 2027-01-06 08:40"]
}

fn hold_of(cause: MachineTest) -> Hold { Hold { cause, last_pass: none, next_pass: none } }

test describe_fault {
  :held(hold_of(helix("06 08:00", :failed)))   => "held by the failed helix test of machine A at 2027-01-06 08:00"
  :cycle_unsuited("N134", "handpiece")         => "cycle N134 isn't accepted for handpiece"
  :strip_failed("type 5")                      => "the type 5 strip failed"
  :load_strip_failed("type 4")                 => "the load's type 4 strip failed"
  :wrapping_damaged(:torn)                     => "the wrapping is torn"
  :wrapping_damaged(:wet)                      => "the wrapping is wet"
  :wrapping_damaged(:opened)                   => "the wrapping is opened"
  :wrapping_unsuited("N134", "pouch")          => "cycle N134 isn't accepted for wrapping pouch"
  :expired(january("05 08:30"), 1)             => "expired: sterilized at 2027-01-05 08:30, and keeps for 1 day"
  :expired(january("05 08:30"), 14)            => "expired: sterilized at 2027-01-05 08:30, and keeps for 14 days"
  :used(use_of("V-1", "P1", "L1", "07 15:00")) => "used on visit V-1 at 2027-01-07 15:00"
}

fn miss_wording(measure: Measure, reading: Amount, limit: Amount) -> Text {
  demand = Demand { instrument: "mirror", limit }
  describe_fault(:limit_missed(Miss { measure, reading, demand }))
}

test miss_wording {
  :lowest_temperature, 133.99, 134 => "the lowest temperature was 133.99 °C, but mirror needs at least 134 °C"
  :highest_temperature, 136.5, 130 => "the highest temperature was 136.5 °C, but mirror allows at most 130 °C"
  :holding_time, 200, 210          => "the holding time was 200 s, but mirror needs at least 210 s"
  :pressure, 202.5, 203            => "the lowest pressure was 202.5 kPa, but mirror needs at least 203 kPa"
  :drying_time, 0, 600             => "the drying time was 0 s, but mirror needs at least 600 s"
}

fn out_of_reach_wording(measure: Measure, best: Amount, limit: Amount) -> Text {
  demand = Demand { instrument: "mirror", limit }
  describe_fault(:limit_out_of_reach(Miss { measure, reading: best, demand }))
}

test out_of_reach_wording {
  :lowest_temperature, 100, 134  => "the highest temperature was 100 °C, but mirror needs at least 134 °C"
  :highest_temperature, 160, 137 => "the lowest temperature was 160 °C, but mirror allows at most 137 °C"
  :holding_time, 60, 180         => "the load lasted 60 s, but mirror needs a holding time of at least 180 s"
  :drying_time, 60, 600          => "the load lasted 60 s, but mirror needs a drying time of at least 600 s"
}

test describe_gap {
  :no_contents                               => "no contents are recorded"
  :no_load                                   => "no load is recorded"
  :unknown_load("L2")                        => "load L2 has no record"
  :load_unfinished(january("05 09:45"))      => "the load doesn't finish until 2027-01-05 09:45"
  :unknown_machine("C")                      => "machine C isn't in the tables"
  :no_current_test("spore")                  => "no passing spore test covers the load"
  :no_test_in_load("spore")                  => "no passing spore test ran in the load"
  :test_pending(helix("06 08:00", :pending)) => "no result yet for the helix test of machine A at 2027-01-06 08:00"
  :unknown_instrument("laser")               => "laser or its category isn't in the tables"
  :no_reading(:pressure)                     => "the load has no reading of its lowest pressure"
  :no_strip("type 5")                        => "no type 5 strip is recorded"
  :strip_pending("type 5")                   => "no result yet for the type 5 strip"
  :load_strip_pending("type 4")              => "no result yet for the load's type 4 strip"
  :no_wrapping                               => "no wrapping is recorded"
  :unknown_wrapping("foil")                  => "wrapping foil isn't in the tables"
  :wrapping_unchecked                        => "the wrapping hasn't been checked"
}

test "a pack's entry gives all of its reasons, with the faults first" {
  found = Findings {
    faults: [:wrapping_damaged(:wet), :strip_failed("type 5")],
    gaps: [:no_contents, :no_load],
  }

  expect pack_entry("P1", found).details == [
    "the wrapping is wet",
    "the type 5 strip failed",
    "no contents are recorded",
    "no load is recorded",
  ]
}

// Few random characters are spaces or invisible, so these are drawn as often as all the rest.
table Unseen       | char: Char {
  space            | ' '
  wide_space       | '\u{3000}'
  zero_width_space | '\u{200b}'
  soft_hyphen      | '\u{ad}'
  byte_order_mark  | '\u{feff}'
  hangul_filler    | '\u{3164}'
  braille_blank    | '\u{2800}'
  object_mark      | '\u{fffc}'
}

type Keystroke = unseen(Unseen) | other(Char)

test "any id that's accepted can be seen, at the start of its own line" (keys: List<Keystroke>) {
  var typed = ""
  for key in keys {
    typed.push_char(match key {
      :unseen(unseen) => unseen.char
      :other(char) => char
    })
  }

  id = PackId.of(typed) else return
  lines = section("Waiting", [pack_entry(id, Findings {})]).lines()
  expect lines.size == 3
  expect Unseen.all.all(unseen => not lines[2].starts_with("  {unseen.char}"))
}
