// Which lesson is open, and which have been done.
import json { Json }
import storage
import ./lesson { Lesson }
import ./library
import ./player
import ./tools

data Progress is Json { done: List<Lesson> = [] }

live saved = storage.slot("lessons", Progress {}, shows_notice: false)

// These are kept apart from what's saved, so that they count even if storage is full.
var done_now: List<Lesson> = []

pub var opened = Lesson.stub

// The lessons speak of the first body's limbs, so they don't apply to the others.
pub live is_teaching = library.current == :twinge

pub live to_do =
  Lesson.all.filter(each => not @done_now.has(each) and not @saved.value.done.has(each))

live just_done = @to_do.filter(each => @is_teaching and each.is_met(player.show))

task mark_lessons {
  @opened = @to_do.first() else :stub
  loop {
    await until not @just_done.is_empty()
    done = @just_done
    @done_now.extend(done)
    @saved.change(it => it.done.extend(done))
  }
}

pub fn open(chosen: Lesson) { @opened = chosen }

pub fn demonstrate(chosen: Lesson) {
  player.hush()
  player.resume()
  for cue in chosen.demo() { player.cue(cue) }
}

// The picture points at these until the open lesson has been done.
pub live pointed_at = if @is_teaching and tools.tool == :tap and @to_do.has(@opened) {
  @opened.parts()
} else {
  []
}
