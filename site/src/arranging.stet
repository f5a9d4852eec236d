// The controls that put markers on the trial plan's lanes.
import widgets/menus
import ./markers { MarkerRow, Token }
import ./plan { Marker }
import ./state

pub view MovableMarkers() {
  live layout = state.trial.plan.layout

  <MarkerRow lane_count={@layout.size}>
    for lane, marker in @layout key lane { <div><LaneMenu lane={lane} marker={marker}/></div> }
  </MarkerRow>
}

view LaneMenu(lane: Int, marker: Marker) {
  <menus.Menu id="lane-{lane + 1}" class="plain movable" aria-label="Lane {lane + 1}: {marker.label}">
    view label() { <Token marker={marker}/> }
    for choice in Marker.all {
      <menus.RadioItem checked={choice == marker} on.click={state.apply(:place(choice, lane))}>
        {choice.label}
      </menus.RadioItem>
    }
  </menus.Menu>
}
