import widgets/dialog
import widgets/toasts
import widgets/tooltips
import ./body_picker { BodyPicker }
import ./gestures
import ./guide { Guide }
import ./habit_edits
import ./habit_panel { HabitPanel }
import ./inspector { Inspector }
import ./keys
import ./lesson { Lesson }
import ./library
import ./performance { Performance }
import ./player
import ./progress
import ./score { Score }
import ./sharing { ShareDialog }
import ./speaker { Speaker, WebAudio }
import ./stage { Stage }
import ./toolbar { Toolbar }
import ./tools
import ./transport { Transport }
import ./undoing

with Speaker = WebAudio {}

// Nothing sounds but a tick that's played, or a sound that's being chosen in Tune.
claim never uses Speaker.play except [player.sound_out, player.audition]
claim never uses player.sound_out except [player.play_tick]
claim never uses player.audition except [inspector.JunctionSettings]

// No tick goes by unheard on the side. A lesson only tries out its demo on a copy.
claim never uses Performance.advance except [player.play_tick, Lesson.can_be_shown]

// Hushing and starting over end every rest, so no edit or gesture may do either on the side.
claim never uses Performance.hush except [
  transport.Transport,
  keys.run,
  library.choose,
  progress.demonstrate,
]

claim never uses player.load except [library.open, library.receive]

// Only choosing a body moves twitches that are playing.
claim never uses Performance.begin except [library.choose]

// Only these two can put another body in place of hers, and she has to agree to each.
claim never uses undoing.replace_piece except [library.reset]
claim never uses undoing.replace_gift except [library.receive]

// A habit is changed only by her edits, here or in another tab, or by her own taps while Record is
// on.
claim never uses Performance.set_habit except [
  habit_edits.change,
  undoing.go_to,
  library.follow_other_tab,
]

claim never uses Performance.start_recording except [habit_edits.toggle_record]

claim never uses Performance.tap except [
  gestures.activate,
  gestures.press,
  keys.down,
  inspector.JunctionSettings,
]

view Page() {
  <main
    class="dark"
    on.pointerdown={Speaker.wake()}
    on.pointerup={Speaker.wake()}
    on.keydown={
      Speaker.wake()
      keys.down(event)
    }
    on.keyup={keys.up(event)}
  >
    <header>
      <hgroup>
        <h1>"The Tingling Nerve Drum"</h1>
        <p>"Poke a toe. Hear it race to the brain."</p>
      </hgroup>
      <Transport/>
    </header>
    <div class="theater">
      <div class="picture">
        <Stage/>
        <div class="silence" role="status">
          if player.has_no_sound { <p>"No sound yet. Tap anywhere to wake the speaker."</p> }
        </div>
      </div>
      <Toolbar/>
    </div>
    <aside class.tuning={tools.tool == :tune}>
      <BodyPicker/>
      <HabitPanel/>
      <Score show={player.show}/>
      <div class="panel">
        if tools.tool == :tune { <Inspector/> } else { <Guide/> }
      </div>
    </aside>
    <ShareDialog/>
    <dialog.ConfirmDialog/>
    <toasts.ToastList/>
    <tooltips.Tooltips/>
  </main>
}
