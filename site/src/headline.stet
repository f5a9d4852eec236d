// Says in one sentence what the trial plan gains and loses against the pinned one.
import ./figures { Figures, Score }
import ./plan { Plan }
import ./wording { counted, duration }

type Verdict = strands | rescues | level | better | worse | safer_but_slower | faster_but_riskier

fn verdict(pinned: Score, trial: Score) -> Verdict {
  spec all_can_pay = pinned.stranded <= 0 and trial.stranded <= 0
  spec is_safer = trial.crossings < pinned.crossings
  spec is_riskier = trial.crossings > pinned.crossings
  spec is_faster = trial.wait < pinned.wait
  spec is_slower = trial.wait > pinned.wait
  spec gains = is_safer or is_faster
  spec loses = is_riskier or is_slower

  // Closing every lane ends all waiting and all crossing, and that must never read as good news.
  claim (result == :strands) == (trial.stranded > 0)

  claim (result == :rescues) == (pinned.stranded > 0 and trial.stranded <= 0)
  claim (result == :safer_but_slower) == (all_can_pay and is_safer and is_slower)
  claim (result == :faster_but_riskier) == (all_can_pay and is_faster and is_riskier)
  claim (result == :better) == (all_can_pay and gains and not loses)
  claim (result == :worse) == (all_can_pay and loses and not gains)
  claim (result == :level) == (all_can_pay and not gains and not loses)

  if trial.stranded > 0 { return :strands }
  if pinned.stranded > 0 { return :rescues }
  if trial.crossings < pinned.crossings and trial.wait > pinned.wait { return :safer_but_slower }
  if trial.crossings > pinned.crossings and trial.wait < pinned.wait { return :faster_but_riskier }
  if trial.crossings > pinned.crossings or trial.wait > pinned.wait { return :worse }
  if trial.crossings < pinned.crossings or trial.wait < pinned.wait { :better } else { :level }
}

// Which of two plans happens to be pinned doesn't change what's said of them.
pub proof fn is_even_handed(one: Score, other: Score) {
  claim (verdict(one, other) == :better) == (verdict(other, one) == :worse)
  claim (verdict(one, other) == :safer_but_slower) == (verdict(other, one) == :faster_but_riskier)
}

// Judges the pinned lanes under the trial's conditions, and only runs their hour again if it has
// to.
pub fn on_equal_terms(pinned: Figures, trial: Figures) -> Text {
  if pinned.plan.has_conditions_of(trial.plan) { return write(pinned, trial) }
  write(Figures(pinned.plan.with_conditions_of(trial.plan)), trial)
}

pub fn write(pinned: Figures, trial: Figures) -> Text {
  // Only the lanes may differ, or they'd be credited with what the other conditions did.
  proved require pinned.plan.has_conditions_of(trial.plan)
  claim if trial.flow.stranded > 0 { result.ends_with(" with no lane that takes their payment") }

  // With the same lanes there's nothing to compare, so it describes the trial.
  claim result.starts_with("Drivers wait ")
    == (pinned.plan.layout == trial.plan.layout and trial.flow.stranded == 0)

  if pinned.plan.layout == trial.plan.layout and trial.flow.stranded == 0 {
    return describe(trial.score())
  }

  "The trial plan {compare(pinned.score(), trial.score())}"
}

// How the line beside the headline words what differs. It has no room to name all four twice.
pub table Differences | names: Str                            | kept: Str {
  numbers             | "traffic and trips"                   | "its own traffic and trips"
  access              | "building and stairs"                 | "its own building and stairs"
  both                | "traffic, trips, building and stairs" | "its own"
}

// `baseline` is the pinned plan under conditions other than its own.
pub fn differences(pinned: Plan, baseline: Plan) -> Differences {
  if pinned.access == baseline.access { return :numbers }
  if pinned.traffic == baseline.traffic and pinned.shift == baseline.shift {
    :access
  } else {
    :both
  }
}

// The figures that the headline took for the pinned lanes, by which a reader can check it.
pub fn explain(pinned: Score) -> Text {
  drivers = if pinned.stranded > 0 {
    "strand {counted(pinned.stranded, "driver")}"
  } else {
    "have an average wait of {duration(pinned.wait)}"
  }

  "The pinned lanes would then {drivers}, with {counted(pinned.crossings, "crossing")}."
}

fn describe(score: Score) -> Text {
  "Drivers wait {duration(score.wait)} on average, and collectors cross a live lane "
    + "{counted(score.crossings, "time")} a shift"
}

fn compare(pinned: Score, trial: Score) -> Text {
  walking = crossings_clause(trial.crossings - pinned.crossings)
  waiting = wait_clause(trial.wait - pinned.wait)
  match verdict(pinned, trial) {
    :strands => "leaves {counted(trial.stranded, "driver")} with no lane that takes their payment"
    :rescues =>
      "has a lane for everyone, while the pinned one strands {counted(pinned.stranded, "driver")}"
    :level => "comes out even, on waiting and on live-lane crossings"
    :safer_but_slower => "{walking}, but {waiting}"
    :faster_but_riskier => "{waiting}, but {walking}"
    :better | :worse if trial.crossings == pinned.crossings => "{waiting}, and {walking}"
    :better | :worse => "{walking}, and {waiting}"
  }
}

fn crossings_clause(change: Int) -> Text {
  if change == 0 { return "takes just as many live-lane crossings" }
  verb = if change < 0 { "spares collectors" } else { "adds" }
  "{verb} {counted(change.abs(), "live-lane crossing")} a shift"
}

fn wait_clause(change: Int) -> Text {
  if change == 0 { return "leaves the average wait as it was" }
  if change < 0 { return "cuts the average wait by {duration(-change)}" }
  "costs the average driver {duration(change)} more"
}
