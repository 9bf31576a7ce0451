// The panel that explains the page: things to try, the rules and the keys.
import widgets/shortcuts
import widgets/tabs
import ./keys
import ./lesson_list { LessonList }
import ./progress

table Topic | label: Str {
  lessons   | "Try this"
  rules     | "The rules"
  keys      | "Keys"
}

var wanted = Topic.lessons

live topics = Topic.all.filter(topic => topic != :lessons or progress.is_teaching)
live shown = if @topics.has(@wanted) { @wanted } else { Topic.rules }

pub view Guide() {
  <tabs.Tabs
    id="guide"
    class="topics"
    aria-label="Guide"
    items={@topics}
    selected={@shown}
    on.select={@wanted = value}
  >
    view label(topic) { {topic.label} }
  </tabs.Tabs>
  <tabs.Panel id="guide" class="topic">
    match @shown {
      :lessons => <LessonList/>
      :rules => <Rules/>
      :keys => <div>
        <p>
          "Each finger and toe wears its letter. Tab goes to any junction, and Enter uses the tool on it."
        </p>
        <shortcuts.Sheet class="keys" commands={keys.commands}/>
      </div>
    }
  </tabs.Panel>
}

view Rules() {
  <ul>
    <Rule text="A pulse crosses one dash of a nerve in each tick, and there are four ticks to a beat. Blue nerves are quick, and violet ones are slow.">
      <path class="quick" d="M 3 9 H 53"/>
      <path class="slow" d="M 3 23 H 53" stroke-dasharray="5 6.2"/>
    </Rule>
    <Rule text="A dash that has fired turns red and rests. It drops any pulse that comes too soon. Tapping a dash pinches it, which makes it rest too.">
      <path class="resting" d="M 3 16 H 34"/>
      <circle class="spark" cx="45" cy="16" r="6"/>
    </Rule>
    <Rule text="Two pulses that meet head-on both vanish. That takes a nerve with no arrow, which runs both ways.">
      <path class="slow" d="M 3 16 H 53"/>
      <circle class="spark" cx="21" cy="16" r="6"/>
      <circle class="spark" cx="35" cy="16" r="6"/>
    </Rule>
    <Rule text="A junction fires when enough pulses arrive within its window, and a tap counts as one. It sounds once, passes a pulse on, and rests.">
      <circle class="knob" cx="28" cy="16" r="15"/>
      <text x="28" y="20">"1/2"</text>
    </Rule>
  </ul>
}

view Rule(text: Str, children: view()) {
  <li>
    <svg viewBox="0 0 56 32" aria-hidden="true">children()</svg>
    <span>{text}</span>
  </li>
}
