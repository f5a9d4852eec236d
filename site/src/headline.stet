// Says in one sentence what the trial plan gains and loses against its baseline.
import ./baselines
import ./figures { Figures, Score }
import ./wording { counted, duration }

type Verdict = strands | rescues | level | better | worse | safer_but_slower | faster_but_riskier

fn verdict(baseline: Score, trial: Score) -> Verdict {
  spec all_can_pay = baseline.stranded <= 0 and trial.stranded <= 0
  spec is_safer = trial.crossings < baseline.crossings
  spec is_riskier = trial.crossings > baseline.crossings
  spec is_faster = trial.wait < baseline.wait
  spec is_slower = trial.wait > baseline.wait
  spec gains = is_safer or is_faster
  spec loses = is_riskier or is_slower

  // Closing every lane ends all waiting and all crossing, and that must never read as good news.
  claim (result == :strands) == (trial.stranded > 0)

  claim (result == :rescues) == (baseline.stranded > 0 and trial.stranded <= 0)
  claim (result == :safer_but_slower) == (all_can_pay and is_safer and is_slower)
  claim (result == :faster_but_riskier) == (all_can_pay and is_faster and is_riskier)
  claim (result == :better) == (all_can_pay and gains and not loses)
  claim (result == :worse) == (all_can_pay and loses and not gains)
  claim (result == :level) == (all_can_pay and not gains and not loses)

  if trial.stranded > 0 { return :strands }
  if baseline.stranded > 0 { return :rescues }
  if trial.crossings < baseline.crossings and trial.wait > baseline.wait {
    return :safer_but_slower
  }

  if trial.crossings > baseline.crossings and trial.wait < baseline.wait {
    return :faster_but_riskier
  }

  if trial.crossings > baseline.crossings or trial.wait > baseline.wait { return :worse }
  if trial.crossings < baseline.crossings or trial.wait < baseline.wait { :better } else { :level }
}

// Which of two plans happens to be pinned doesn't change what's said of them.
pub proof fn is_even_handed(one: Score, other: Score) {
  claim (verdict(one, other) == :better) == (verdict(other, one) == :worse)
  claim (verdict(one, other) == :safer_but_slower) == (verdict(other, one) == :faster_but_riskier)
}

// The page always passes a true baseline, which it keeps so as not to run that hour at every edit.
// But the prover can't tell how two live values are related, so the last line, which the page never
// reaches, is what proves that the headline is always written against one.
pub fn write_fairly(baseline: Figures, trial: Figures) -> Text {
  if baselines.is_for(baseline.plan, trial.plan) { return write(baseline, trial) }
  write(Figures(baselines.of(baseline.plan, trial.plan)), trial)
}

pub fn write(baseline: Figures, trial: Figures) -> Text {
  // Only the lanes may differ, or they'd be credited with what the traffic, trips or stairs did.
  proved require baselines.is_for(baseline.plan, trial.plan)
  claim if trial.flow.stranded > 0 { result.ends_with(" with no lane that takes their payment") }

  // With the same lanes there's nothing to compare, so it describes the trial.
  claim result.starts_with("Drivers wait ")
    == (baseline.plan.layout == trial.plan.layout and trial.flow.stranded == 0)

  if baseline.plan.layout == trial.plan.layout and trial.flow.stranded == 0 {
    return describe(trial.score())
  }

  "The trial plan {compare(baseline.score(), trial.score())}"
}

// The baseline's figures, by which a reader can check the headline.
pub fn explain(baseline: Score) -> Text {
  drivers = if baseline.stranded > 0 {
    "strand {counted(baseline.stranded, "driver")}"
  } else {
    "have an average wait of {duration(baseline.wait)}"
  }

  "The pinned lanes would then {drivers}, with {counted(baseline.crossings, "crossing")}."
}

fn describe(score: Score) -> Text {
  "Drivers wait {duration(score.wait)} on average, and collectors cross a live lane "
    + "{counted(score.crossings, "time")} a shift"
}

fn compare(baseline: Score, trial: Score) -> Text {
  walking = crossings_clause(trial.crossings - baseline.crossings)
  waiting = wait_clause(trial.wait - baseline.wait)
  match verdict(baseline, trial) {
    :strands => "leaves {counted(trial.stranded, "driver")} with no lane that takes their payment"
    :rescues =>
      "has a lane for everyone, while the pinned one strands {counted(baseline.stranded, "driver")}"
    :level => "comes out even, on waiting and on live-lane crossings"
    :safer_but_slower => "{walking}, but {waiting}"
    :faster_but_riskier => "{waiting}, but {walking}"
    :better | :worse if trial.crossings == baseline.crossings => "{waiting}, and {walking}"
    :better | :worse => "{walking}, and {waiting}"
  }
}

fn crossings_clause(change: Int) -> Text {
  if change == 0 { return "takes just as many live-lane crossings" }
  verb = if change < 0 { "spares collectors" } else { "adds" }
  "{verb} {counted(change.abs(), "live-lane crossing")} a shift"
}

fn wait_clause(change: Int) -> Text {
  if change == 0 { return "leaves the average wait as it was" }
  if change < 0 { return "cuts the average wait by {duration(-change)}" }
  "costs the average driver {duration(change)} more"
}
