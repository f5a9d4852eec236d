// The small print, which says how to read the drawings and where the figures come from.
import ./queues { reluctance_ms }
import ./traffic { Payment }

pub view Method() {
  <footer>
    <p>
      <strong>"The drawings. "</strong>
      "Traffic runs down the page. Each small car is one vehicle that’s still queued, and a number "
      "at the top of a lane counts those farther back. Each dotted line is one collector’s walk, "
      "with a circle on every live lane that it crosses. A solid gray band is the tunnel, which runs "
      "under the lanes from the building to the stairs. Color marks the lane with the longest wait, "
      "and the walk with the most crossings. A lock marks a lane that’s held."
    </p>
    <p>
      <strong>"The queues. "</strong>
      "The hour starts with an empty plaza. Paying takes {Payment.cash.seconds} seconds in cash, "
      "{Payment.card.seconds} by card and {Payment.tag.seconds} by tag. Drivers pick the quickest "
      "lane that takes their payment, but count each lane that they’d cut across as "
      "{reluctance_ms / 1000} seconds. The average includes the whole wait of those still queued."
    </p>
    <p>
      <strong>"The waits. "</strong>
      "The line under each plan’s totals splits its average wait for the whole hour by how drivers "
      "pay, so one who uses a card at a cash booth counts under Card. A dash means that nobody pays "
      "that way. If any driver has no lane, the plan has no average, and all three are dashes."
    </p>
    <p>
      <strong>"The walks. "</strong>
      "Every collector walks to the building and back for each break, and those in cash booths for "
      "each cash drop too. She takes the way with the fewest live lanes, which may be by the tunnel. "
      "The walks that begin and end a shift aren’t counted. Any open lane is live, however quiet, "
      "and a walk from the right crosses her own. The sample plaza and the rates are invented, so "
      "use the figures to compare plans and not to forecast."
    </p>
  </footer>
}
