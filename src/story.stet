// Words a run for the person who's watching.
import ./amplifier { pulses_per_second }
import ./attempt { Attempt, Outcome, Plan }
import ./driver { Ending }
import ./hold { Hold }
import ./pulse { Pulse }
import ./quality { Report }
import ./second { Second }
import ./tuning
import ./units { Femtofarads, Kilohms, gigohm, printed_megohms }

pub fn heading(attempt_number: Int, plan: Plan) -> Text {
  "Attempt {attempt_number}, at x = {plan.site.x} µm, y = {plan.site.y} µm"
}

// Tells of each stage that's passed, and of suction that's stronger than any before it.
pub type Narrator {
  strongest: units.Millibars = 0,
  pulses: Int = 0,
  clipped: Int = 0,
  unreadable: Int = 0,
}

pub fn Narrator.new() -> Narrator { Narrator {} }

// Returns a line if this pulse brought news. A hold's pulses are no part of the story or its
// counts.
pub fn Narrator.line_for(edit self, pulse: Pulse, attempt: Attempt) -> Text? {
  :attempt(stage) = pulse.setup.phase else return none
  @pulses += 1
  @clipped += Int(pulse.reading is :clipped)
  @unreadable += Int(pulse.reading is :unreadable)

  if attempt.stage != stage { return @timed(try news_of_stage(attempt)) }
  if attempt.pressure() >= @strongest { return none }
  @strongest = attempt.pressure()
  if attempt.stage is :opening { return @timed("burst of suction at {@strongest} mbar") }
  :clean(estimate) = pulse.reading else panic("suction only follows a clean pulse")
  @timed("seal stalled at {ohms(estimate.resistance)}, so sucking at {@strongest} mbar")
}

pub fn Narrator.ending(self, outcome: Outcome) -> Text {
  time = "{seconds(@pulses)} s"
  headline = match outcome {
    :patched(report) => "Patched in {time}. Quality: {report.grade()}"
    :abandoned(reason) => "Abandoned after {time}: {reason.message}."
  }

  var lines = "  {headline}\n"
  if outcome is :patched(report) { lines.add(details(report)) }
  lines.add(row("test pulses", "{@pulses} taken, {@clipped} clipped, {@unreadable} unreadable"))
  lines
}

// Returns the lines that follow a report, with a row for each longest stretch that has one word.
pub fn account_of(hold: Hold) -> Text {
  how = if hold.was_cut_short() { "Let go after" } else { "Held for" }
  var lines = "  {how} {hold.seconds.size} s, with {hold.usable_seconds()} s usable.\n", start = 0
  for stretch in hold.seconds.chunks_by(judged => judged.word) {
    lines.add(row("{start} to {start + stretch.size} s", summary_of(stretch)))
    start += stretch.size
  }

  lines
}

// Counts a run's attempts, the cells that they patched, and those that were usable for a whole
// hold.
pub data Tally { attempts: Int = 0, patched: Int = 0, all_usable: Int = 0 }

pub fn Tally.add(edit self, ending: Ending) {
  @attempts += 1
  if ending.outcome is :patched(_) { @patched += 1 }
  if ending.hold is some(held) and held.was_all_usable() { @all_usable += 1 }
}

// Returns a run's last line.
pub fn closing(tally: Tally, has_holds: Bool) -> Text {
  var line = "Patched {tally.patched} of {tally.attempts}."
  if has_holds { line.add(" Usable for the whole hold: {tally.all_usable}.") }
  line
}

fn summary_of(stretch: [Second]) -> Text {
  last = stretch[stretch.size - 1]
  var summary = "{last.word}"
  if last.access is some(access) { summary.add(", access {ohms(access)}") }
  if stretch.map(judged => judged.suction).max() is some(strongest) and strongest > 0 {
    summary.add(", suction to {-strongest} mbar")
  }

  summary
}

fn Narrator.timed(self, news: Str) -> Text { "{seconds(@pulses).pad_start(8)} s  {news}" }

// Says what was shown by the stage that has just been passed.
fn news_of_stage(attempt: Attempt) -> Text? {
  marks = attempt.landmarks
  cancelled = picofarads(attempt.dials.compensation)
  match attempt.stage {
    :bath => none
    :descent => "pipette is {ohms(marks.bath)}, with {cancelled} cancelled"
    :hunt => "hunting from {attempt.depth} µm, with a baseline of {ohms(marks.baseline)}"
    :seal => "contact at {attempt.depth} µm, where it rose to {ohms(marks.contact)}"
    :cancel => "sealed at {ohms(marks.seal)}"
    :opening => "trimmed the pipette's cancellation to {cancelled}"
    :assessment => "the cell is open"
  }
}

fn details(report: Report) -> Text {
  membrane = report.membrane
  range = if report.noise_range is :wide { ", on the amplifier's wide range" } else { "" }
  [
    row(
      "access",
      "{ohms(membrane.access)} ({report.access_grade()}), of which the pipette is {ohms(report.pipette)}",
    ),
    row(
      "holding current",
      "{report.holding_current} pA at {tuning.holding_microvolts / 1000} mV ({report.leak_grade()})",
    ),
    row("seal", ohms(report.seal)),
    row("input resistance", ohms(membrane.input)),
    row(
      "cell capacitance",
      "{picofarads(membrane.capacitance)}, after cancelling the pipette's {picofarads(report.cancelled)}",
    ),
    row("noise", "{(F64(report.noise_femtoamps) / 1000.0).to_fixed(1)} pA RMS{range}"),
  ].join("")
}

fn row(label: Str, value: Str) -> Text { "    {label.pad_end(18)}{value}\n" }

fn seconds(pulses: Int) -> Text { (F64(pulses) / F64(pulses_per_second)).to_fixed(2) }

fn picofarads(capacitance: Femtofarads) -> Text { "{(F64(capacitance) / 1000.0).to_fixed(1)} pF" }

fn ohms(resistance: Kilohms) -> Text {
  if resistance >= gigohm { return "{(F64(resistance) / F64(gigohm)).to_fixed(2)} GΩ" }
  "{printed_megohms(resistance)} MΩ"
}
