// The controls that put markers, stairs and holds on the trial plan's lanes.
import widgets/menus
import ./geometry { Road }
import ./hand { Carried }
import ./markers { MarkerRow, Token }
import ./plan { Marker }
import ./state

pub view Tray() {
  <div class="tray">
    for marker in Marker.all {
      <button
        id="tray-{marker.name}"
        class="plain movable"
        aria-label="{marker.label} marker"
        aria-pressed={hand.carried == Carried { marker }}
        on.pointerdown={hand.press(Carried { marker }, event)}
        on.click={hand.toggle(marker)}
      >
        <span class="slot"><Token marker={marker}/></span>
        <small>{marker.meaning}</small>
      </button>
    }
  </div>
}

pub view MovableMarkers() {
  live layout = state.shown_trial.plan.layout
  live road = Road(state.shown_trial.plan)

  if hand.aimed_lane is some(lane) and not state.shown_trial.plan.holds.has(lane) {
    <svg class="aim" viewBox="0 0 {geometry.width} {geometry.height}" aria-hidden="true">
      <path d={@road.outline(lane)}/>
    </svg>
  }
  <MarkerRow road={@road}>
    for lane, marker in @layout key lane {
      <div class="lane">
        <LaneMenu lane={lane} marker={marker}/>
        if hand.carried is some(carried) and not hand.drag.is_lifted {
          <Target lane={lane} marker={carried.marker}/>
        }
      </div>
    }
  </MarkerRow>
}

view LaneMenu(lane: Int, marker: Marker) {
  live has_stairs = state.shown_trial.plan.access.stairs.has(lane)
  live is_held = state.shown_trial.plan.holds.has(lane)

  <menus.Menu
    id="lane-{lane + 1}"
    class="plain movable"
    aria-label="Lane {lane + 1}: {marker.label}{if @is_held { ", held" } else { "" }}"
    tabindex={if hand.carried is none { 0 } else { -1 }}
    on.pointerdown={hand.press(Carried { marker, from_lane: lane }, event)}
  >
    view label() { <Token marker={marker} is_held={@is_held}/> }
    for choice in Marker.all {
      <menus.RadioItem checked={choice == marker} on.click={state.apply(:place(choice, lane))}>
        {choice.label}
      </menus.RadioItem>
    }
    <hr/>
    <menus.CheckboxItem checked={@is_held} on.click={state.apply(:hold(lane, not @is_held))}>
      "Hold this lane"
    </menus.CheckboxItem>
    <menus.CheckboxItem
      checked={@has_stairs}
      on.click={state.apply(:stairs(lane, not @has_stairs))}
    >
      "Stairs to the tunnel"
    </menus.CheckboxItem>
  </menus.Menu>
}

// This covers a lane's menu while a marker that was clicked is waiting for its lane.
view Target(lane: Int, marker: Marker) {
  <button
    class="plain target"
    class.refusing={state.shown_trial.plan.holds.has(lane)}
    aria-label="Put {marker.label} on lane {lane + 1}"
    autofocus={lane == 0}
    on.click={
      hand.put_on(lane)
      Window.focus("lane-{lane + 1}")
    }
  ></button>
}

pub view DraggedMarker() {
  if hand.carried is some(carried) and hand.drag.is_lifted {
    <div
      class="slot dragged"
      style.left="{hand.drag.pointer.x}px"
      style.top="{hand.drag.pointer.y}px"
    >
      <Token marker={carried.marker}/>
    </div>
  }
}
