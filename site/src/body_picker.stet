// The row of bodies to choose from.
import icons { Icon }
import ./bodies { Body }
import ./library

pub view BodyPicker() {
  <section class="bodies" aria-label="Bodies">
    <div class="choices">
      for body in Body.all {
        <button
          class="small"
          aria-pressed={library.current == body}
          on.click={library.choose(body)}
        >
          {body.label}
        </button>
      }
    </div>
    <div class="about">
      <p class="muted">{library.current.blurb}</p>
      <button
        class="small icon"
        aria-label="Reset this body"
        data-tip="Reset this body"
        disabled={not library.is_changed}
        on.click={library.reset()}
      >
        <Icon name={icons.rotate_ccw}/>
      </button>
    </div>
  </section>
}
