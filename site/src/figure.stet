// The cartoon body that the nerves run through. Its colors are in figure.css.
import ./anatomy { Part }

// The right half of the body is its left half, flipped.
const mirror = "matrix(-1 0 0 1 1000 0)"

const fingers: List<Part> = [:left_pinky, :left_middle, :left_index, :left_thumb]
const toes: List<Part> = [:left_little_toe, :left_third_toe, :left_second_toe, :left_big_toe]

pub view Figure() {
  <g aria-hidden="true">
    <ellipse class="shadow" cx="500" cy="765" rx="420" ry="26"/>

    // Drawing all of it twice, first a little fatter, leaves one outline round the whole body.
    <g class="outline"><Silhouette extra={9}/></g>
    <g class="skin"><Silhouette extra={0}/></g>
    <Sole/>
    <g transform={mirror}><Sole/></g>
    <path
      class="heart"
      d="M 500 378 C 484 350 446 366 458 400 Q 468 424 500 444 Q 532 424 542 400 C 554 366 516 350 500 378 Z"
    />
  </g>
}

view Silhouette(extra: Int) {
  <ellipse cx="500" cy="158" rx="140" ry="112" stroke-width={extra}/>
  <path
    stroke-width={extra}
    d="M 440 250 Q 444 284 400 294 Q 346 304 346 380 C 346 440 322 490 328 570 C 334 690 400 724 500 724 C 600 724 666 690 672 570 C 678 490 654 440 654 380 Q 654 304 600 294 Q 556 284 560 250 Z"
  />
  <Side extra={extra}/>
  <g transform={mirror}><Side extra={extra}/></g>
}

view Side(extra: Int) {
  <circle cx="352" cy="162" r="30" stroke-width={extra}/>
  <path class="limb" d="M 390 338 Q 310 372 262 372 Q 205 345 165 275" stroke-width={70 + extra}/>
  <ellipse cx="152" cy="252" rx="74" ry="70" stroke-width={extra}/>
  for finger in fingers {
    <path class="limb" d="M 155 268 L {finger.x} {finger.y}" stroke-width={60 + extra}/>
  }
  <path class="limb" d="M 410 620 Q 340 696 295 696 Q 240 704 185 705" stroke-width={108 + extra}/>
}

// The body sits with the soles of its feet toward us.
view Sole() {
  <g class="outline"><Foot extra={9}/></g>
  <g class="sole"><Foot extra={0}/></g>
}

view Foot(extra: Int) {
  <path
    stroke-width={extra}
    d="M 44 610 C 50 550 120 520 170 524 C 235 528 272 560 256 620 C 244 660 232 690 234 720 C 234 785 130 792 108 738 C 92 695 42 675 44 610 Z"
  />
  for toe in toes {
    width = if toe == :left_big_toe { 80 } else { 56 }
    <path class="limb" d="M 155 605 L {toe.x} {toe.y}" stroke-width={width + extra}/>
  }
}
