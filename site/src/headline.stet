// Says in one sentence what the trial plan gains and loses against the pinned one.
import ./figures { Figures, Score }
import ./wording { counted, duration }

type Verdict = strands | rescues | level | better | worse | safer_but_slower | faster_but_riskier

fn verdict(pinned: Score, trial: Score) -> Verdict {
  // Closing every lane ends all waiting and all crossing, and that must never read as good news.
  claim (result == :strands) == (trial.stranded > 0)
  claim if result == :better {
    trial.wait <= pinned.wait and trial.crossings <= pinned.crossings
  }

  if trial.stranded > 0 { return :strands }
  if pinned.stranded > 0 { return :rescues }
  if trial.crossings < pinned.crossings and trial.wait > pinned.wait { return :safer_but_slower }
  if trial.crossings > pinned.crossings and trial.wait < pinned.wait { return :faster_but_riskier }
  if trial.crossings > pinned.crossings or trial.wait > pinned.wait { return :worse }
  if trial == pinned { :level } else { :better }
}

pub fn write(pinned: Figures, trial: Figures) -> Text {
  if pinned.plan == trial.plan and trial.flow.stranded == 0 { return describe(trial.score()) }
  "The trial plan {compare(pinned.score(), trial.score())}"
}

fn describe(score: Score) -> Text {
  "Drivers wait {duration(score.wait)} on average, and collectors cross a live lane "
    + "{counted(score.crossings, "time")} a shift"
}

fn compare(pinned: Score, trial: Score) -> Text {
  walking = crossings_clause(trial.crossings - pinned.crossings)
  waiting = wait_clause(trial.wait - pinned.wait)
  match verdict(pinned, trial) {
    :strands => "leaves {counted(trial.stranded, "driver")} with no lane that takes their payment"
    :rescues =>
      "has a lane for everyone, while the pinned one strands {counted(pinned.stranded, "driver")}"
    :level => "comes out even, on waiting and on live-lane crossings"
    :safer_but_slower => "{walking}, but {waiting}"
    :faster_but_riskier => "{waiting}, but {walking}"
    :better | :worse if trial.crossings == pinned.crossings => "{waiting}, and {walking}"
    :better | :worse => "{walking}, and {waiting}"
  }
}

fn crossings_clause(change: Int) -> Text {
  if change == 0 { return "takes just as many live-lane crossings" }
  verb = if change < 0 { "spares collectors" } else { "adds" }
  "{verb} {counted(change.abs(), "live-lane crossing")} a shift"
}

fn wait_clause(change: Int) -> Text {
  if change == 0 { return "leaves the average wait as it was" }
  if change < 0 { return "cuts the average wait by {duration(-change)}" }
  "costs the average driver {duration(change)} more"
}
