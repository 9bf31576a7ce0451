// The list of things to try, of which one at a time is open.
import icons { Icon }
import ./lesson { Lesson }
import ./player
import ./progress

pub view LessonList() {
  <ol>
    for each in Lesson.all {
      is_done = not progress.to_do.has(each)
      <li class.done={is_done} class.open={progress.opened == each}>
        <button
          class="plain title"
          aria-expanded={progress.opened == each}
          on.click={progress.open(each)}
        >
          <Icon name={if is_done { icons.circle_check } else { icons.circle }}/>
          {each.title}
          if is_done { <span class="sr-only">" (done)"</span> }
        </button>
        if progress.opened == each { <Details lesson={each} is_done={is_done}/> }
      </li>
    }
  </ol>
}

view Details(lesson: Lesson, is_done: Bool) {
  live can_be_shown = lesson.can_be_shown(player.wiring)

  <p>{lesson.hint()}</p>
  <div class="actions">
    if @can_be_shown {
      <button class="small" on.click={progress.demonstrate(lesson)}>"Show me"</button>
    } else if not lesson.demo().is_empty() {
      <small>"You've rewired this part. Reset the body to try it."</small>
    }
    if is_done and progress.to_do.first() is some(next) {
      <button class="small primary" on.click={progress.open(next)}>"Next"</button>
    }
  </div>
}
