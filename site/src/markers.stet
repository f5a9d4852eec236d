// The markers that say what each lane is.
import icons { Icon }
import ./geometry { Road, percent_across }
import ./plan { Marker, Plan }

pub view Token(marker: Marker, is_held: Bool = false) {
  <span class="token token-{marker.name}">
    match marker {
      :cash => <Icon name={icons.banknote}/>
      :card => <Icon name={icons.credit_card}/>
      :tag => <Icon name={icons.radio}/>
      :closed => <Icon name={icons.x}/>
    }
    <span class="word">{marker.label}</span>
    if is_held {
      <span class="lock" role="img" aria-label="Held"><Icon name={icons.lock}/></span>
    }
  </span>
}

// Lays its children over the drawing, one on each lane.
pub view MarkerRow(road: Road, children: view()) {
  <div
    class="marker-row"
    style.top="{geometry.markers_y / geometry.height * 100.0}%"
    style.left="{percent_across(road.edge_x(0))}%"
    style.width="{percent_across(road.lane_width() * F64(road.lane_count))}%"
  >
    children()
  </div>
}

pub view FixedMarkers(shown: Plan) {
  <MarkerRow road={Road(shown)}>
    for lane, marker in shown.layout key lane {
      <div><Token marker={marker} is_held={shown.holds.has(lane)}/></div>
    }
  </MarkerRow>
}

// A whole layout in miniature.
pub view Strip(layout: [Marker]) {
  <div class="strip">
    for lane, marker in layout key lane { <Token marker={marker}/> }
  </div>
}
