// The picture of the body and its nerves.
import ./curve
import ./figure { Figure }
import ./junction_view { JunctionView }
import ./nerve_view { NerveView }
import ./network { Network }
import ./point { picture_height, picture_width }

pub view Stage(network: Network) {
  <svg
    class="stage"
    viewBox="0 0 {picture_width} {picture_height}"
    role="group"
    aria-label="The body"
  >
    <Figure/>
    for id, link in network.wiring.links key id {
      <NerveView
        line={curve.of_link(network.wiring, link)}
        link={link}
        nerve={network.nerves[id]}
        name={network.wiring.name_of(link)}
      />
    }
    for id, node in network.wiring.nodes key id {
      <JunctionView
        id={id}
        node={node}
        junction={network.junctions[id]}
        role="button"
        aria-label={node.name}
      />
    }
  </svg>
}
