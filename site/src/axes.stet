// The scales of the trade-off chart, in the units of its viewBox.
import ./figures { Score }
import ./geometry { Point }

pub const left = 64.0
pub const right = 540.0
pub const top = 40.0
pub const bottom = 452.0

const wait_marks: List<Int> = [0, 10, 30, 120, 600, 1800, 7200, 18_000, 54_000]
const crossing_steps: List<Int> = [5, 10, 25, 50, 100, 250, 500, 1000]

// Each list has an axis's ticks, from zero to its end.
pub data Axes { crossings: List<Int>, waits: List<Int> }

pub fn Axes.fitting(scores: [Score]) -> Axes {
  most_crossings = scores.map(it => it.crossings).max() else 0
  longest_wait = scores.map(it => it.wait).max() else 0
  step = crossing_steps.first_where(it => it * 5 > most_crossings)
    else panic("no plan has so many crossings")
  last_mark =
    wait_marks.find_where(it => it > longest_wait) else panic("no plan has so long a wait")

  Axes {
    crossings: List.filled_by(most_crossings / step + 2, i => i * step),
    waits: wait_marks[..last_mark + 1],
  }
}

pub fn Axes.x(self, crossings: Int) -> F64 {
  left + (right - left) * F64(crossings) / F64(@crossings[@crossings.size - 1])
}

pub fn Axes.y(self, wait: Int) -> F64 {
  bottom - (bottom - top) * compressed(wait) / compressed(@waits[@waits.size - 1])
}

pub fn Axes.point(self, score: Score) -> Point {
  Point { x: @x(score.crossings), y: @y(score.wait) }
}

// Waits run from seconds to hours, so their scale is logarithmic, apart from having a zero.
fn compressed(wait: Int) -> F64 { (1.0 + F64(wait) / 5.0).ln() }
