import ./desk { Desk }
import ./figures { Figures }
import ./markers { FixedMarkers }
import ./panel { Panel }

view Page() {
  var plans = Desk()

  <main>
    <div class="spread">
      <Panel id="pinned" title="Pinned plan" figures={Figures(@plans.pinned)}>
        view markers() { <FixedMarkers layout={@plans.pinned.layout}/> }
      </Panel>
      <Panel id="trial" title="Trial plan" figures={Figures(@plans.trial)}>
        view markers() { <FixedMarkers layout={@plans.trial.layout}/> }
      </Panel>
    </div>
  </main>
}
