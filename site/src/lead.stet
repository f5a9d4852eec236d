// The headline, and the line beside it.
import ./headline
import ./state

pub view Lead() {
  <div class="lead">
    <h1 aria-live="polite">{headline.on_equal_terms(state.baseline, state.shown_trial)}</h1>
    if state.pinned.plan.has_conditions_of(state.shown_trial.plan) {
      <p>
        "Every staffed booth is somewhere a person has to walk to. Drag markers onto the trial "
        "plan, and see who pays for the change."
      </p>
    } else {
      differences = headline.differences(state.pinned.plan, state.baseline.plan)
      <p class="caution">
        <strong class="spot">
          "The headline uses the trial’s {differences.names} for both plans. "
        </strong>
        "{headline.explain(state.baseline.score())} "
        "The pinned panel keeps {differences.kept}. "
        <MatchButton/>
      </p>
    }
  </div>
}

pub view MatchButton() {
  <button class="link" on.click={state.match_conditions()}>"Give it the trial’s"</button>
}
