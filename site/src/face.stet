// The face, and the brain that drums above it.
import ./point { Point }
import ./reaction { Mood }

const between_eyes = Point { x: 500.0, y: 178.0 }

pub view Face(mood: Mood, looks_at: Point) {
  <g class="face {mood.name}">
    <ellipse class="cheek" cx="428" cy="212" rx="18" ry="11"/>
    <ellipse class="cheek" cx="572" cy="212" rx="18" ry="11"/>
    <g transform="translate(464 178)"><Eye mood={mood} looks_at={looks_at} side={1}/></g>
    <g transform="translate(536 178)"><Eye mood={mood} looks_at={looks_at} side={-1}/></g>
    match mood {
      :happy => <path
        class="mouth"
        d="M 468 220 Q 500 226 532 220 Q 526 250 500 250 Q 474 250 468 220 Z"
      />
      :ouch => <ellipse class="mouth" cx="500" cy="234" rx="19" ry="23"/>
      :dizzy => <path class="line" d="M 466 234 q 8 -12 17 0 t 17 0 t 17 0 t 17 0"/>
    }
  </g>
}

// `side` is 1 for the left eye and -1 for the right.
view Eye(mood: Mood, looks_at: Point, side: Int) {
  live gaze = between_eyes.toward(looks_at, 9.0 / max(between_eyes.distance_to(looks_at), 9.0))

  match mood {
    :happy => <g class="blinking">
      <ellipse class="eye" rx="21" ry="23"/>
      <circle
        class="pupil"
        r="10"
        style.translate="{@gaze.x - between_eyes.x}px {@gaze.y - between_eyes.y}px"
      />
    </g>
    :ouch => <path class="line" d="M -16 -14 L 14 0 L -16 12" transform="scale({side} 1)"/>
    :dizzy => <g>
      <circle class="eye" r="22"/>
      <path
        class="spiral"
        d="M 0 0 a 3 3 0 0 1 6 0 a 7 7 0 0 1 -14 0 a 10 10 0 0 1 20 0 a 14 14 0 0 1 -28 0"
      />
    </g>
  }
}

// Each new tick in `snare` or `cymbal` draws that side afresh, which starts its swing again.
pub view Brain(snare: Int?, cymbal: Int?) {
  <g class="kit snare" class.hit={snare is not none} key={snare else -1}>
    <g class="drum">
      <path class="shell" d="M 288 84 v 24 a 38 11 0 0 0 76 0 v -24 Z"/>
      <path class="rods" d="M 292 92 l 14 24 l 14 -20 l 14 22 l 14 -24 l 12 17"/>
      <ellipse class="head" cx="326" cy="84" rx="38" ry="11"/>
    </g>
    <Stick/>
  </g>
  <g class="kit cymbal" class.hit={cymbal is not none} key={cymbal else -1}>
    <path class="rods" d="M 674 84 L 660 136"/>
    <path
      class="brass"
      d="M 628 84 Q 660 78 666 76 Q 676 66 684 80 Q 692 84 720 96 Q 672 100 628 84 Z"
    />
    <g transform="matrix(-1 0 0 1 1000 0)"><Stick/></g>
  </g>
  <g class="brain">
    <path d="M 424 118 C 394 116 392 82 412 72 C 406 46 432 30 452 36 C 460 14 490 12 500 26 C 510 12 540 14 548 36 C 568 30 594 46 588 72 C 608 82 606 116 576 118 C 562 136 522 134 500 126 C 478 134 438 136 424 118 Z"/>
    <path
      class="folds"
      d="M 500 26 v 22 M 452 36 q 4 12 18 12 M 548 36 q -4 12 -18 12 M 412 72 q 14 -2 20 8 M 588 72 q -14 -2 -20 8 M 424 118 q 2 -16 22 -14 q 12 2 14 12 M 576 118 q -2 -16 -22 -14 q -12 2 -14 12"
    />
    <path
      class="shades"
      d="M 446 58 h 108 v 8 q 0 22 -24 22 q -22 0 -26 -20 h -8 q -4 20 -26 20 q -24 0 -24 -22 Z"
    />
    <path class="glint" d="M 458 76 l 10 -11 M 516 76 l 10 -11"/>
  </g>
}

view Stick() {
  <g class="arm">
    <path class="noodle" d="M 418 78 Q 396 76 388 54"/>
    <path class="stick" d="M 400 58 L 330 26"/>
    <circle class="fist" cx="386" cy="52" r="9"/>
  </g>
}
