// The habit's controls, and its grid.
import icons { Icon }
import ./habit { bar_choices }
import ./habit_edits
import ./habit_grid { HabitGrid }
import ./looper { Mode }
import ./player

table words_for(mode: Mode) -> Str {
  :stopped   => "Stopped"
  :waiting   => "Waiting for a tap"
  :recording => "Recording"
  :repeating => "Repeating"
}

pub view HabitPanel() {
  live mode = player.show.looper.mode

  <section class="habit" aria-label="Habit">
    <div class="length">
      <h2>"Habit"</h2>
      <span id="bars">"Bars"</span>
      <div class="segmented" role="group" aria-labelledby="bars">
        for bars in bar_choices {
          <button
            class="small"
            aria-label={bars.with_noun("bar", "bars")}
            aria-pressed={player.habit.bars == bars}
            on.click={habit_edits.set_bars(bars)}
          >
            "{bars}"
          </button>
        }
      </div>
      <button class="small" disabled={player.habit.is_empty()} on.click={habit_edits.clear()}>
        <Icon name={icons.eraser}/>"Clear"
      </button>
    </div>
    <div class="switches {@mode.name}">
      <button
        class="record"
        aria-pressed={player.show.looper.is_listening()}
        on.click={habit_edits.toggle_record()}
      >
        <Icon name={if @mode == :waiting { icons.circle_dashed } else { icons.circle }}/>"Record"
      </button>
      <button
        class="repeat"
        aria-pressed={player.show.looper.is_going()}
        on.click={player.toggle_repeat()}
      >
        <Icon name={icons.repeat}/>"Repeat"
      </button>
      <span class="mode" role="status">{words_for(@mode)}</span>
    </div>
    <HabitGrid/>
  </section>
}
