// Other layouts for the trial plan's traffic, plaza and crew, which are searched for in the
// background.
import fields
import extra/data_table
import ./chart { Chart }
import ./frontier { Candidate }
import ./markers { Strip }
import ./plan { collectors_needed }
import ./search { Search }
import ./state
import ./wording { counted, duration }

data Findings { shortlist: List<Candidate>, tried: Int }

// This is none while the search runs, so figures for other traffic are never on show.
var findings: Findings? = none

// Moving a marker doesn't change this, so it doesn't start the search again.
live cleared_trial = state.shown_trial.plan.cleared()

task find_layouts {
  restart on @cleared_trial

  @findings = none

  // A slider that's still moving would only start the search again.
  await sleep(300ms)
  var search = Search(@cleared_trial)
  while search.advance(10) { await sleep(1ms) }
  @findings = Findings { shortlist: search.best.shortlist(), tried: search.tried_count() }
}

pub view Suggestions() {
  <section id="suggestions">
    <h2>"What each extra crossing buys"</h2>
    <p role="status">
      match @findings {
        none => "Trying other layouts…"
        some(findings)
          if findings.shortlist.is_empty() => "No layout with these held lanes and collectors has a lane for every driver."
        some(findings) => {
          "The best bargains among {counted(findings.tried, "layout")} tried with the trial’s traffic, "
          "building and stairs. Each keeps any held lanes, fits the crew and has a lane for every driver."
        }
      }
    </p>
    <div class="findings">
      if @findings is some(findings) {
        <Chart candidates={findings.shortlist}/>
        if not findings.shortlist.is_empty() { <Shortlist candidates={findings.shortlist}/> }
      }
    </div>
  </section>
}

// `position` is the row's place in the shortlist.
pub data Row { position: Int, crossings: Int, wait: Int, collectors: Int }
pub Row is fields.Fields

view Shortlist(candidates: List<Candidate>) {
  live rows = List.filled_by(candidates.size, position => {
    score = candidates[position].score
    collectors = collectors_needed(candidates[position].layout)
    Row { position, crossings: score.crossings, wait: score.wait, collectors }
  })

  live columns = [
    data_table.column("layout", "Lanes, from left to right", width: 264, has_data: false),
    data_table.column("crossings", "Crossings", width: 104),
    data_table.column("wait", "Average wait", width: 120),
    data_table.column("collectors", "Needs", width: 108),
    data_table.actions_column("Try it", width: 84),
  ]
  live table = data_table.table(@rows, row => "{row.position}", @columns, is_paged: false)

  <data_table.Table table={@table} label="Suggested layouts" class="shortlist">
    view cell(row, field) {
      layout = candidates[row.position].layout
      match field {
        "layout" => <Strip layout={layout}/>
        "crossings" => "{row.crossings.with_commas()}"
        "wait" => "{duration(row.wait)}"
        "collectors" => "{counted(row.collectors, "collector")}"
        else => {
          is_on_trial = layout == state.shown_trial.plan.layout
          <button
            class="small"
            class.on-trial={is_on_trial}
            aria-label="Try the layout with {row.crossings} crossings"
            aria-current={is_on_trial}
            on.click={state.apply(:arrange(layout))}
          >
            if is_on_trial { "On trial" } else { "Try" }
          </button>
        }
      }
    }
  </data_table.Table>
}
