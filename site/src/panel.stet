// One plan as a newspaper graphic, with its main figures above the drawing.
import ./figures { Figures, Score }
import ./footpaths { Footpaths }
import ./geometry { Road }
import ./notes
import ./plaza { Plaza }
import ./queues { Flow }
import ./wording { duration }

// `markers` is laid over the drawing.
pub view Panel(title: Str, figures: Figures, buttons: view(), markers: view(), ...section) {
  <section class="panel" aria-label={title} ...>
    <header>
      <h2>{title}</h2>
      buttons()
    </header>
    <Totals score={figures.score()}/>
    <div class="drawing">
      <Plaza layout={figures.plan.layout} flow={figures.flow} label="The plaza from above">
        <Footpaths road={Road { lane_count: figures.plan.layout.size }} all_walks={figures.walks}/>
        <notes.Leaders figures={figures}/>
      </Plaza>
      <notes.QueueNote figures={figures}/>
      <notes.StrandedNote figures={figures}/>
      markers()
    </div>
    <notes.WalkNote figures={figures}/>
    <Tally arrived={figures.plan.traffic.vehicles} flow={figures.flow}/>
  </section>
}

view Totals(score: Score) {
  <dl class="totals">
    <div><dt>"Average wait"</dt><dd>{duration(score.wait)}</dd></div>
    <div><dt>"Live-lane crossings a shift"</dt><dd>{score.crossings.with_commas()}</dd></div>
  </dl>
}

view Tally(arrived: Int, flow: Flow) {
  <p class="tally">
    <span><b>{arrived.with_commas()}</b>" arrived"</span>
    " = "
    <span><b>{flow.served().with_commas()}</b>" served"</span>
    " + "
    <span><b>{flow.queued().with_commas()}</b>" queued"</span>
    " + "
    <span class.spot={flow.stranded > 0}><b>{flow.stranded.with_commas()}</b>" with no lane"</span>
  </p>
}
