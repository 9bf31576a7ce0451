// The cartoon body that the nerves run through. Its colors and motions are in figure.css.
import ./anatomy { Part }

// The right half of the body is its left half, flipped.
const mirror = "matrix(-1 0 0 1 1000 0)"

const fingers: List<Part> = [:left_pinky, :left_middle, :left_index, :left_thumb]
const toes: List<Part> = [:left_little_toe, :left_third_toe, :left_second_toe, :left_big_toe]

pub view Figure() {
  <g aria-hidden="true">
    <ellipse class="shadow" cx="500" cy="765" rx="420" ry="26"/>

    // Drawing all of it twice, first a little fatter, leaves one outline round the whole body.
    <g class="outline"><Silhouette extra={9}/></g>
    <g class="skin"><Silhouette extra={0}/></g>
    <Sole/>
    <g transform={mirror}><Sole/></g>
    <path
      class="heart"
      d="M 500 378 C 484 350 446 366 458 400 Q 468 424 500 444 Q 532 424 542 400 C 554 366 516 350 500 378 Z"
    />
    <Face/>
    <Brain/>
  </g>
}

view Silhouette(extra: Int) {
  <ellipse cx="500" cy="158" rx="140" ry="112" stroke-width={extra}/>
  <path
    stroke-width={extra}
    d="M 440 250 Q 444 284 400 294 Q 346 304 346 380 C 346 440 322 490 328 570 C 334 660 410 700 500 700 C 590 700 666 660 672 570 C 678 490 654 440 654 380 Q 654 304 600 294 Q 556 284 560 250 Z"
  />
  <Side extra={extra}/>
  <g transform={mirror}><Side extra={extra}/></g>
}

view Side(extra: Int) {
  <circle cx="352" cy="162" r="30" stroke-width={extra}/>
  <path class="limb" d="M 390 338 Q 310 372 262 372 Q 205 345 165 275" stroke-width={70 + extra}/>
  <ellipse cx="152" cy="252" rx="74" ry="70" stroke-width={extra}/>
  for finger in fingers {
    <path class="limb" d="M 155 268 L {finger.x} {finger.y}" stroke-width={60 + extra}/>
  }
  <path class="limb" d="M 410 620 Q 340 696 295 696 Q 240 704 185 705" stroke-width={108 + extra}/>
}

// The body sits with the soles of its feet toward us.
view Sole() {
  <g class="outline"><Foot extra={9}/></g>
  <g class="sole"><Foot extra={0}/></g>
}

view Foot(extra: Int) {
  <path
    stroke-width={extra}
    d="M 44 610 C 50 550 120 520 170 524 C 235 528 272 560 256 620 C 244 660 232 690 234 720 C 234 785 130 792 108 738 C 92 695 42 675 44 610 Z"
  />
  for toe in toes {
    width = if toe == :left_big_toe { 80 } else { 56 }
    <path class="limb" d="M 155 605 L {toe.x} {toe.y}" stroke-width={width + extra}/>
  }
}

view Face() {
  <ellipse class="cheek" cx="424" cy="208" rx="20" ry="12"/>
  <ellipse class="cheek" cx="576" cy="208" rx="20" ry="12"/>
  for x in [462, 538] {
    <g transform="translate({x} 178)">
      <ellipse class="eye" rx="21" ry="23"/>
      <circle class="pupil" cx="-5" cy="7" r="10"/>
    </g>
  }
  <path class="mouth" d="M 468 220 Q 500 226 532 220 Q 526 250 500 250 Q 474 250 468 220 Z"/>
}

// The brain wears shades, and plays a snare with one stick and a cymbal with the other.
view Brain() {
  <g class="snare">
    <path d="M 288 84 v 24 a 38 11 0 0 0 76 0 v -24 Z"/>
    <path class="rods" d="M 292 92 l 14 24 l 14 -20 l 14 22 l 14 -24 l 12 17"/>
    <ellipse cx="326" cy="84" rx="38" ry="11"/>
  </g>
  <path class="rods" d="M 674 84 L 660 136"/>
  <path
    class="cymbal"
    d="M 628 84 Q 660 78 666 76 Q 676 66 684 80 Q 692 84 720 96 Q 672 100 628 84 Z"
  />
  <Stick/>
  <g transform={mirror}><Stick/></g>
  <g class="brain">
    <path d="M 424 118 C 394 116 392 82 412 72 C 406 46 432 30 452 36 C 460 14 490 12 500 26 C 510 12 540 14 548 36 C 568 30 594 46 588 72 C 608 82 606 116 576 118 C 562 136 522 134 500 126 C 478 134 438 136 424 118 Z"/>
    <path
      class="folds"
      d="M 500 26 v 22 M 452 36 q 4 12 18 12 M 548 36 q -4 12 -18 12 M 412 72 q 14 -2 20 8 M 588 72 q -14 -2 -20 8 M 424 118 q 2 -16 22 -14 q 12 2 14 12 M 576 118 q -2 -16 -22 -14 q -12 2 -14 12"
    />
    <path
      class="shades"
      d="M 446 58 h 108 v 8 q 0 22 -24 22 q -22 0 -26 -20 h -8 q -4 20 -26 20 q -24 0 -24 -22 Z"
    />
    <path class="glint" d="M 458 76 l 10 -11 M 516 76 l 10 -11"/>
  </g>
}

view Stick() {
  <g class="arm">
    <path class="noodle" d="M 418 78 Q 396 76 388 54"/>
    <path class="stick" d="M 400 58 L 330 26"/>
    <circle class="fist" cx="386" cy="52" r="9"/>
  </g>
}
