// The drawing of a nerve, with a dash for each of its stretches.
import ./curve { Curve }
import ./nerve { Nerve }
import ./wiring { Link }

// A nerve's color tells how far a pulse gets along it in one tick.
type Pace = quick | steady | slow

fn pace_of(line: Curve, link: Link) -> Pace {
  stride = line.length() / F64(link.crossing)
  if link.crossing == 1 or stride > 110.0 {
    :quick
  } else if stride > 45.0 {
    :steady
  } else {
    :slow
  }
}

// The space between two stretches, in the picture's units.
const gap = 9.5

fn stretch_path(line: Curve, at: Size, count: Size) -> Text {
  inset = min(gap / 2.0 / max(line.length(), 1.0), 0.45 / F64(count))
  line.path(F64(at) / F64(count) + inset, F64(at + 1) / F64(count) - inset)
}

pub view NerveView(line: Curve, link: Link, nerve: Nerve, name: Str, is_selected: Bool) {
  live paths = List.filled_by(link.crossing, at => stretch_path(line, at, link.crossing))

  <g class="nerve {pace_of(line, link).name}" class.selected={is_selected} data-name={name}>
    if is_selected { <path class="highlight" d={line.path()}/> }
    for at, path in @paths key at {
      <path class="stretch" class.resting={nerve.stretches.get(at)?.is_resting() == true} d={path}/>
    }
    if not link.is_two_way {
      <path
        class="arrow"
        d="M -5 -7 L 7 0 L -5 7 Z"
        transform="translate({line.at(0.5).svg()}) rotate({line.middle_degrees()})"
      />
    }
  </g>
}
