// The picture of the body and its nerves.
import ./curve { Curve }
import ./drawing
import ./face { Brain, Face }
import ./figure { Figure }
import ./flashes { Flashes, PinchMark }
import ./gestures
import ./junction_view { JunctionView }
import ./nerve_view { NerveView }
import ./player
import ./point { Point, picture_height, picture_width }
import ./progress
import ./pulses { Pulses }
import ./reaction
import ./tools

// Even at the fastest tempo, a flash has faded within this many ticks.
const flash_ticks = 8

// The picture is as large as fits in its element, and is in the middle of that.
fn pixel_size(event: PointerEvent) -> F64 {
  max(F64(picture_width) / max(event.width, 1.0), F64(picture_height) / max(event.height, 1.0))
}

fn point_of(event: PointerEvent) -> Point {
  Point {
    x: F64(picture_width) / 2.0 + (event.x - event.width / 2.0) * pixel_size(event),
    y: F64(picture_height) / 2.0 + (event.y - event.height / 2.0) * pixel_size(event),
  }
}

pub view Stage() {
  <svg
    class="stage {tools.tool.name}"
    viewBox="0 0 {picture_width} {picture_height}"
    role="group"
    aria-label="The body"
    on.pointerdown={
      if event.button == 0 {
        gestures.begin(event.id, point_of(event), pixel_size(event), event.time_stamp)
      }
    }
    on.pointermove={gestures.move(event.id, point_of(event), event.time_stamp)}
    on.pointerup={gestures.end(event.id, point_of(event))}
    on.pointercancel={gestures.cancel(event.id)}
    on.pointerleave={gestures.leave()}
    on.contextmenu.prevent={}
  >
    <Figure/>
    <Head/>
    <Nerves/>
    <Draft/>
    <Pulses/>
    <Beacons/>
    <Junctions/>
    <Flashes entries={player.show.log.latest(flash_ticks)}/>
    if gestures.last_pinch is some(pinch) { <PinchMark key={pinch.number} at={pinch.at}/> }
  </svg>
}

view Head() {
  live shown = reaction.to(player.show)

  <g aria-hidden="true">
    <Face mood={@shown.mood} looks_at={@shown.looks_at}/>
    <Brain snare={@shown.snare} cymbal={@shown.cymbal}/>
  </g>
}

view Nerves() {
  for id, link in player.wiring.links key id {
    <NerveView
      line={curve.of_link(player.wiring, link)}
      link={link}
      nerve={player.show.network.nerves[id]}
      name={player.wiring.name_of(link)}
      is_selected={tools.is_tuning(:nerve(id))}
    />
  }
}

// The nerve that's being drawn.
view Draft() {
  if tools.anchor is some(id) and gestures.hover is some(end) {
    start = player.wiring.nodes[id].at.point()
    <path class="draft" d={Curve(start, end, drawing.bend_of(start, end, gestures.stroke)).path()}/>
  }
}

view Beacons() {
  for part in progress.pointed_at {
    <g class="beacon" transform="translate({part.x} {part.y})" aria-hidden="true">
      <circle r="34"/>
      <g class="bubble">
        <path d="M -30 -82 h 60 a 17 17 0 0 1 0 34 h -21 l -9 11 l -9 -11 h -21 a 17 17 0 0 1 0 -34 Z"/>
        <text y="-58">
          if progress.opened == :drop { "Hold!" } else { "Tap!" }
        </text>
      </g>
    </g>
  }
}

view Junctions() {
  for id, node in player.wiring.nodes key id {
    <JunctionView
      id={id}
      node={node}
      junction={player.show.network.junctions[id]}
      is_pressed={
        player.show.taps.is_pressed(id) or tools.anchor == id or tools.is_tuning(:junction(id))
      }
      role="button"
      tabindex="0"
      aria-label={node.name}
      on.keydown.enter={if not event.repeat { gestures.activate(id, event.time_stamp) }}
      on.keydown.space.prevent={if not event.repeat { gestures.activate(id, event.time_stamp) }}
    />
  }
}
