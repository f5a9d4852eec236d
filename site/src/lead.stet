// The headline, and the line beside it.
import ./baselines
import ./headline
import ./state

pub view Lead() {
  <div class="lead">
    <h1 aria-live="polite">{headline.write_fairly(state.baseline, state.shown_trial)}</h1>
    if baselines.differences(state.pinned.plan, state.shown_trial.plan) is some(differences) {
      <p class="caution">
        <strong class="spot">
          "The headline uses the trial’s {differences.names} for both plans. "
        </strong>
        "{headline.explain(state.baseline.score())} "
        "The pinned panel keeps {differences.kept}. "
        <BaselineButton/>
      </p>
    } else {
      <p>
        "Every staffed booth is somewhere a person has to walk to. Drag markers onto the trial "
        "plan, and see who pays for the change."
      </p>
    }
  </div>
}

pub view BaselineButton() {
  <button class="link" on.click={state.pin_baseline()}>"Give it the trial’s"</button>
}
