// One plan as a newspaper graphic, with its main figures above the drawing.
import ./figures { Figures, Score, whole_hour }
import ./footpaths { Footpaths }
import ./geometry { Road }
import ./notes
import ./plan { Access, Shift, collectors_needed }
import ./plaza { Plaza }
import ./queues { Flow }
import ./replay
import ./traffic { Mix, Payment }
import ./wording { counted, duration, listed }

// `markers` is laid over the drawing.
pub view Panel(title: Str, figures: Figures, buttons: view(), markers: view(), ...section) {
  // The totals are always the whole hour's, while the drawing follows the replay.
  live shown = if replay.minute == whole_hour {
    figures
  } else {
    Figures(figures.plan, minute: replay.minute)
  }
  live road = Road(figures.plan)

  <section class="panel" aria-label={title} ...>
    <header>
      <h2>{title}</h2>
      buttons()
    </header>
    <Totals score={figures.score()}/>
    <PaymentWaits figures={figures}/>
    <div class="drawing">
      <Plaza road={@road} layout={figures.plan.layout} flow={@shown.flow}>
        <Footpaths road={@road} access={figures.plan.access} all_walks={figures.walks}/>
        <notes.Leaders figures={@shown}/>
      </Plaza>
      <notes.QueueNote figures={@shown}/>
      <notes.StrandedNote figures={@shown}/>
      markers()
    </div>
    <notes.WalkNote figures={figures}/>
    <Tally arrived={@shown.arrived} flow={@shown.flow}/>
    <Crew needed={collectors_needed(figures.plan.layout)} on_duty={figures.plan.collectors}/>
    <Conditions mix={figures.plan.traffic.mix} shift={figures.plan.shift}/>
    <WaysIn access={figures.plan.access}/>
  </section>
}

view Totals(score: Score) {
  <dl class="totals">
    <div>
      <dt>"Average wait"</dt>
      // The stranded aren't in the average, so it would flatter a plan that has any.
      if score.stranded > 0 {
        <dd>"— " <small>"Not all can pay"</small></dd>
      } else {
        <dd>{duration(score.wait)}</dd>
      }
    </div>
    <div><dt>"Live-lane crossings a shift"</dt><dd>{score.crossings.with_commas()}</dd></div>
  </dl>
}

view PaymentWaits(figures: Figures) {
  <p class="payment-waits">
    for i, payment in Payment.all key i {
      if i > 0 { " · " }
      <span>"{payment.label} "<b>{figures.wait_to_pay(payment).map(duration) else "—"}</b></span>
    }
  </p>
}

view Tally(arrived: Int, flow: Flow) {
  <p class="tally">
    if replay.minute < whole_hour { "At {replay.minute} min: " }
    <span><b>{arrived.with_commas()}</b>" arrived"</span>
    " = "
    <span><b>{flow.served().with_commas()}</b>" served"</span>
    " + "
    <span><b>{flow.queued().with_commas()}</b>" queued"</span>
    " + "
    <span class.spot={flow.stranded > 0}><b>{flow.stranded.with_commas()}</b>" with no lane"</span>
  </p>
}

view Crew(needed: Int, on_duty: Int) {
  <p class="crew">
    "Needs {counted(needed, "collector")}, with {on_duty} on duty."
    if needed > on_duty { " "<strong class="spot">"{needed - on_duty} short."</strong> }
  </p>
}

view Conditions(mix: Mix, shift: Shift) {
  <p class="conditions">
    "{mix.cash}% cash, {mix.card}% card, {mix.tag}% tag. "
    "{counted(shift.breaks, "break")} and {counted(shift.cash_drops, "cash drop")} a shift."
  </p>
}

view WaysIn(access: Access) {
  lanes = listed(access.stairs.map(it => "{it + 1}"), "and")
  stairs = match access.stairs.size {
    0 => "no stairs"
    1 => "stairs at lane {lanes}"
    else => "stairs at lanes {lanes}"
  }

  <p class="ways-in">"Building on the {access.building.name}, with {stairs}."</p>
}
