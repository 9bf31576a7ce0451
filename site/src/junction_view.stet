// The drawing of a junction, in the color of its sound.
import ./anatomy
import ./junction { Junction }
import ./wiring { Id, Node }

fn key_of(id: Id) -> Text { anatomy.part_at(id)?.key.upper_ascii() else "" }

// Fingers and toes are the largest, since they're what gets tapped.
fn radius_of(id: Id, node: Node) -> Int {
  if anatomy.is_tip(id) { 21 } else if node.trigger.needs > 1 { 17 } else { 12 }
}

pub view JunctionView(id: Id, node: Node, junction: Junction, is_pressed: Bool, ...g) {
  live radius = radius_of(id, node)

  <g
    class="junction"
    class.resting={junction.is_resting()}
    class.pressed={is_pressed}
    class.fired={junction.has_fired}
    transform="translate({node.at.x} {node.at.y})"
    style.color={node.sound.voice.color}
    ...
  >
    <circle class="halo" r={@radius + 7}/>
    <circle class="knob" r={@radius}/>
    if node.twitch > 0 { <circle class="twitch" r={@radius + 12}/> }
    if node.trigger.needs > 1 {
      <text class="charge">"{junction.charge()}/{node.trigger.needs}"</text>
    } else {
      <text class="key">{key_of(id)}</text>
    }
  </g>
}
