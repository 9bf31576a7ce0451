// The row of bodies to choose from.
import icons { Icon }
import ./library
import ./sharing

fn reset() {
  if await library.ask_to_reset(library.current) is some(consent) { library.reset(consent) }
}

pub view BodyPicker() {
  <section class="bodies" aria-label="Bodies">
    <div class="choices">
      for body in library.choices {
        <button
          class="small"
          aria-pressed={library.current == body}
          on.click={library.choose(body)}
        >
          {body.label}
        </button>
      }
    </div>
    <div class="about">
      <p class="muted">{library.current.blurb}</p>
      <button
        class="small icon"
        aria-label="Reset this body"
        data-tip="Reset this body"
        disabled={not library.is_changed or library.current == :gift}
        on.click={await reset()}
      >
        <Icon name={icons.rotate_ccw}/>
      </button>
      <button
        class="small icon"
        aria-label="Share this body"
        data-tip="Share this body"
        on.click={sharing.share()}
      >
        <Icon name={icons.share_2}/>
      </button>
    </div>
  </section>
}
