// Plots the suggested layouts and the two plans, with crossings across and waiting up.
import ./axes { Axes, bottom, left, right }
import ./figures { Score }
import ./frontier { Candidate }
import ./geometry { polyline }
import ./state
import ./wording { duration }

pub view Chart(candidates: [Candidate]) {
  live trial = state.shown_trial.score()
  live pinned = state.baseline.score()

  // A plan that strands drivers could look like a bargain without being one.
  live shows_trial = @trial.stranded == 0
  live shows_pinned = @pinned.stranded == 0
  live scale = Axes.fitting(candidates.map(it => it.score) + [@trial, @pinned])

  <svg viewBox="0 0 560 500" role="img" aria-label="The listed layouts, by crossings and wait">
    <Grid scale={@scale}/>
    if not candidates.is_empty() {
      <path class="curve" d={polyline(candidates.map(it => @scale.point(it.score)))}/>
    }
    for candidate in candidates key candidate.score.crossings {
      point = @scale.point(candidate.score)

      // The list has a button for each of these, for those who use the keys.
      <circle
        class="candidate"
        role="presentation"
        cx={point.x}
        cy={point.y}
        r="4.5"
        data-tip="{candidate.score.crossings} crossings, {duration(candidate.score.wait)}. Click to try it."
        on.click={state.apply(:arrange(candidate.layout))}
      />
    }
    if @shows_pinned {
      <Ring class="pinned" label="Pinned" scale={@scale} score={@pinned} label_y={-14}/>
    }
    if @shows_trial {
      <Ring class="trial" label="Trial" scale={@scale} score={@trial} label_y={24}/>
    }
  </svg>
}

view Grid(scale: Axes) {
  <text class="title" y="16">"Average wait, on a log scale"</text>
  for wait in scale.waits {
    <path class="rule" d="M {left} {scale.y(wait)} H {right}"/>
    <text class="wait" x={left - 12.0} y={scale.y(wait)}>{duration(wait)}</text>
  }
  for count in scale.crossings {
    <text class="count" x={scale.x(count)} y={bottom + 22.0}>{count.with_commas()}</text>
  }
  <text class="title" x="556" y={bottom + 44.0} text-anchor="end">
    "Live-lane crossings a shift"
  </text>
}

view Ring(label: Str, scale: Axes, score: Score, label_y: Int, ...g) {
  <g class="ring" transform="translate({scale.point(score).text()})" ...>
    <circle r="8.5"/>
    <text y={label_y}>{label}</text>
  </g>
}
