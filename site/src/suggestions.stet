// Other layouts for the trial plan's traffic, which are searched for in the background.
import fields
import extra/data_table
import ./chart { Chart }
import ./frontier { Candidate }
import ./markers { Strip }
import ./search { Search }
import ./state
import ./wording { duration }

data Findings { shortlist: List<Candidate>, tried: Int }

// This is none while the search runs, so figures for other traffic are never on show.
var findings: Findings? = none

live lane_count = state.trial.plan.layout.size
live traffic = state.trial.plan.traffic
live shift = state.trial.plan.shift
live access = state.trial.plan.access

task find_layouts {
  restart on @lane_count, @traffic, @shift, @access

  @findings = none

  // A slider that's still moving would only start the search again.
  await sleep(300ms)
  var search = Search(@lane_count, @traffic, @shift, @access)
  while search.advance(10) { await sleep(1ms) }
  @findings = Findings { shortlist: search.best.shortlist(), tried: search.tried_count() }
}

pub view Suggestions() {
  <section id="suggestions">
    <h2>"What each extra crossing buys"</h2>
    <p role="status">
      if @findings is some(findings) {
        "The best bargains among {findings.tried.with_commas()} layouts tried with the trial’s "
        "traffic. Each has a lane for every driver."
      } else {
        "Trying other layouts…"
      }
    </p>
    <div class="findings">
      if @findings is some(findings) {
        <Chart candidates={findings.shortlist}/>
        <Shortlist candidates={findings.shortlist}/>
      }
    </div>
  </section>
}

// `position` is the row's place in the shortlist.
pub data Row { position: Int, crossings: Int, wait: Int }
pub Row is fields.Fields

view Shortlist(candidates: List<Candidate>) {
  live rows = List.filled_by(candidates.size, position => {
    score = candidates[position].score
    Row { position, crossings: score.crossings, wait: score.wait }
  })

  live columns = [
    data_table.column("layout", "Lanes, from left to right", width: 264, has_data: false),
    data_table.column("crossings", "Crossings"),
    data_table.column("wait", "Average wait"),
    data_table.actions_column("Try it", width: 84),
  ]
  live table = data_table.table(@rows, row => "{row.position}", @columns, is_paged: false)

  <data_table.Table table={@table} label="Suggested layouts" class="shortlist">
    view cell(row, field) {
      layout = candidates[row.position].layout
      match field {
        "layout" => <Strip layout={layout}/>
        "crossings" => "{row.crossings.with_commas()}"
        "wait" => "{duration(row.wait)}"
        else => {
          is_on_trial = layout == state.trial.plan.layout
          <button
            class="small"
            class.on-trial={is_on_trial}
            aria-label="Try the layout with {row.crossings} crossings"
            aria-current={is_on_trial}
            on.click={state.apply(:arrange(layout))}
          >
            if is_on_trial { "On trial" } else { "Try" }
          </button>
        }
      }
    }
  </data_table.Table>
}
