// The pulses, which glide across their stretches between one tick and the next.
import ./curve { Curve }
import ./network { Network }
import ./player

// In this tick, a pulse goes between these two fractions of its nerve.
data Run { line: Curve, from: F64, to: F64 }

fn runs_in(network: Network) -> List<Run> {
  var runs = List<Run>()
  for nerve, link in network.wiring.links {
    for at, stretch in network.nerves[nerve].stretches {
      pulse = stretch.pulse else continue
      line = curve.of_link(network.wiring, link)
      (start, end) = (F64(at) / F64(link.crossing), F64(at + 1) / F64(link.crossing))
      match pulse {
        :forward => runs.push(Run { line, from: start, to: end })
        :backward => runs.push(Run { line, from: end, to: start })
        :colliding => for from in [start, end] {
          runs.push(Run { line, from, to: (start + end) / 2.0 })
        }
      }
    }
  }

  runs
}

pub view Pulses() {
  live runs = runs_in(player.show.network)

  <g class="pulses" aria-hidden="true">
    <radialGradient id="glow">
      <stop offset="0" stop-color="#fff7c2" stop-opacity="0.95"/>
      <stop offset="0.35" stop-color="#ffd84d" stop-opacity="0.5"/>
      <stop offset="1" stop-color="#ffd84d" stop-opacity="0"/>
    </radialGradient>
    for i, run in @runs key i {
      reached = run.from + (run.to - run.from) * player.phase
      head = run.line.at(reached)
      <path class="trail" d={run.line.path(run.from, reached)}/>
      <g class="pulse" transform="translate({head.svg()})">
        <circle r="28" fill="url(#glow)"/>
        <circle r="7" fill="#fff"/>
      </g>
    }
  </g>
}
