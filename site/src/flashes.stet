// The ripples, bursts and fizzles of the latest ticks. Each fades by itself, in flashes.css.
import ./point { Point }
import ./tick_log { Entry, Spark, Strike }

pub view Flashes(entries: [Entry]) {
  <g class="flashes" aria-hidden="true">
    for entry in entries key entry.tick {
      for strike in entry.strikes key strike.junction { <Ripple strike={strike}/> }
      for i, spark in entry.sparks key i { <Burst spark={spark}/> }
    }
  </g>
}

view Ripple(strike: Strike) {
  <g transform="translate({strike.at.svg()})" style.color={strike.sound.voice.color}>
    <circle class="ripple" r="46"/>
    if strike.sound.voice is :thump | :slap | :clap | :throb {
      <text class="word" y="-26">"{strike.sound.voice.name}!"</text>
    }
  </g>
}

view Burst(spark: Spark) {
  <g transform="translate({spark.at.svg()})">
    match spark.fate {
      :collided => <path
        class="collision"
        d="M 0 -36 L 8 -15 L 28 -26 L 18 -6 L 38 4 L 16 10 L 22 32 L 3 18 L -10 37 L -13 14 L -36 17 L -19 -1 L -32 -20 L -10 -16 Z"
      />
      :dropped => <path class="fizzle" d="M -10 -10 L 10 10 M 10 -10 L -10 10"/>
    }
  </g>
}

// A finger can hide the stretch that it pinches, so a ring closes in on the place.
pub view PinchMark(at: Point) {
  <g class="flashes" aria-hidden="true" transform="translate({at.svg()})">
    <circle class="pinch" r="10"/>
    <text class="word" y="-26" style.color="white">"pinch!"</text>
  </g>
}
