import ./headline
import ./markers { FixedMarkers }
import ./panel { Panel }
import ./state

view Page() {
  <main>
    <header class="masthead"><p>"Toll Plaza Lane Plan"</p></header>
    <Lead/>
    <div class="spread">
      <Panel id="pinned" title="Pinned plan" figures={state.pinned}>
        view markers() { <FixedMarkers layout={state.pinned.plan.layout}/> }
      </Panel>
      <Panel id="trial" title="Trial plan" figures={state.trial}>
        view markers() { <FixedMarkers layout={state.trial.plan.layout}/> }
      </Panel>
    </div>
  </main>
}

view Lead() {
  <div class="lead">
    <h1 aria-live="polite">{headline.write(state.pinned, state.trial)}</h1>
    <p>
      "Every staffed booth is somewhere a person has to walk to. Drag markers onto the trial plan, "
      "and see who pays for the change."
    </p>
  </div>
}
