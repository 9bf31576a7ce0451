// The settings of the junction or the nerve that's selected.
import icons { Icon }
import ./anatomy { part_count }
import ./junction { Trigger, most_needed, widest_window }
import ./nerve { longest_crossing, longest_rest }
import ./player
import ./renaming
import ./tools
import ./undoing
import ./voice { Sound, Voice, highest_note }
import ./wiring { Id, Link, Node, slowest_twitch }
import ./workshop

pub view Inspector() {
  <section class="inspector" aria-label="Tuning" tabindex="-1">
    match tools.selection {
      :junction(id) => if player.wiring.nodes.get(id) is some(node) {
        <JunctionSettings key={id} id={id} node={node}/>
      }
      :nerve(id) => if player.wiring.links.get(id) is some(link) {
        <NerveSettings key={id} id={id} link={link}/>
      }
      :nothing => <div>
        <h2>"Tune the body"</h2>
        <p class="muted">
          "Pick a junction to choose its sound, and how many pulses it takes to fire."
        </p>
        <p class="muted">
          "Pick a nerve to choose how slow it is, how long it rests, and which way it runs."
        </p>
      </div>
    }
  </section>
}

fn ticks(count: Int) -> Text { count.with_noun("tick", "ticks") }

view JunctionSettings(id: Id, node: Node) {
  fn set_sound(sound: Sound) {
    workshop.preview_node(id, Node { ..node, sound })
    player.audition(sound)
  }

  fn set_trigger(trigger: Trigger) { workshop.preview_node(id, Node { ..node, trigger }) }

  <header>
    <h2>{node.name}</h2>
    <button class="small" on.click={player.tap(id, event.time_stamp)}>"Tap it"</button>
    if id >= part_count { <Remove/> }
  </header>
  if id >= part_count { <NameField name={node.name}/> }
  <div class="voices" role="group" aria-label="Sound">
    for kind in Voice.all {
      <button
        class="small"
        aria-pressed={node.sound.voice == kind}
        style.color={kind.color}
        on.click={
          set_sound(Sound { ..node.sound, voice: kind })
          undoing.end_preview()
        }
      >
        <span>{kind.label}</span>
      </button>
    }
  </div>
  <Slider
    label="Pitch"
    most={highest_note}
    amount={node.sound.note}
    shown="{node.sound.note} of {highest_note}"
    on.slide={set_sound(Sound { ..node.sound, note: value })}
  />
  <Slider
    label="Needs"
    most={most_needed}
    amount={node.trigger.needs}
    shown={node.trigger.needs.with_noun("pulse", "pulses")}
    on.slide={set_trigger(Trigger { ..node.trigger, needs: value })}
  />
  if node.trigger.needs > 1 {
    <Slider
      label="Within"
      most={widest_window}
      amount={node.trigger.window}
      shown={ticks(node.trigger.window)}
      on.slide={set_trigger(Trigger { ..node.trigger, window: value })}
    />
  }
  <Slider
    label="Rests for"
    most={longest_rest}
    amount={node.trigger.rest}
    shown={ticks(node.trigger.rest)}
    on.slide={set_trigger(Trigger { ..node.trigger, rest: value })}
  />
  <Slider
    label="Twitches"
    least={0}
    most={slowest_twitch}
    amount={node.twitch}
    shown={if node.twitch == 0 { "never" } else { "every {ticks(node.twitch)}" }}
    on.slide={
      workshop.preview_node(id, Node { ..node, twitch: value })
      player.set_twitching(true)
    }
  />
  <ul aria-label="Its nerves">
    for nerve_id, link in player.wiring.links key nerve_id {
      if link.touches(id) {
        <li>
          <button class="link" on.click={tools.select(:nerve(nerve_id))}>
            <NerveName link={link}/>
          </button>
        </li>
      }
    }
  </ul>
}

view NameField(name: Str) {
  // Why Enter didn't take the name. A phone's keyboard would cover a toast.
  var complaint: Text? = none

  <div class="naming">
    <label>
      <span>"Name"</span>
      <input
        dir="auto"
        autocomplete="off"
        spellcheck="false"
        value={renaming.typed_name else name}
        on.input={
          @complaint = none
          renaming.type_name(value)
        }
        on.blur={
          @complaint = none
          renaming.take_name()
        }
        on.keydown={match event.key {
          "Enter" => if not event.repeat { @complaint = renaming.try_name() }
          "Escape" => {
            @complaint = none
            renaming.abandon_name()
          }
          else => {}
        }}
      />
    </label>
    if @complaint is some(why) { <p class="complaint" role="alert">{why}</p> }
  </div>
}

// Each name is set apart, or two that run from right to left would swap sides of the arrow.
view NerveName(link: Link) {
  <span>
    <bdi>{player.wiring.nodes.get(link.from)?.name else ""}</bdi>
    " {link.arrow()} "
    <bdi>{player.wiring.nodes.get(link.to)?.name else ""}</bdi>
  </span>
}

view NerveSettings(id: Id, link: Link) {
  fn set_link(changed: Link) {
    workshop.preview_link(id, changed)
    undoing.end_preview()
  }

  <header>
    <h2><NerveName link={link}/></h2>
    <button class="small" on.click={player.pinch(id, link.crossing / 2)}>"Pinch it"</button>
    <Remove/>
  </header>
  <Slider
    label="Takes"
    most={longest_crossing}
    amount={link.crossing}
    shown={ticks(link.crossing)}
    on.slide={workshop.preview_link(id, Link { ..link, crossing: value })}
  />
  <Slider
    label="Rests for"
    most={longest_rest}
    amount={link.rest}
    shown={ticks(link.rest)}
    on.slide={workshop.preview_link(id, Link { ..link, rest: value })}
  />
  <div class="row">
    <label>
      <input
        type="checkbox"
        role="switch"
        checked={link.is_two_way}
        on.change={set_link(Link { ..link, is_two_way: checked })}
      />
      "Two-way"
    </label>
    <button class="small end" disabled={link.is_two_way} on.click={set_link(link.reversed())}>
      <Icon name={icons.arrow_left_right}/>"Reverse"
    </button>
  </div>
  <p class="muted">
    "It carries at most one pulse in every {ticks(link.rest + 1)}, and drops any others."
  </p>
}

view Remove() {
  <button
    class="small icon"
    aria-label="Remove"
    data-tip="Remove"
    on.click={workshop.remove_selection()}
  >
    <Icon name={icons.trash}/>
  </button>
}

// Each step of a slide is heard at once, and the whole slide is one step to undo. A finger on a
// slider leaves the Name field without taking the focus from it.
view Slider(label: Str, least: Int = 1, most: Int, amount: Int, shown: Str, on.slide: Int) {
  <label class="slider">
    <span>{label}</span>
    <input
      type="range"
      aria-label={label}
      aria-valuetext={shown}
      min={least}
      max={most}
      value={amount}
      on.pointerdown={renaming.take_name()}
      on.input={on.slide(value)}
      on.change={undoing.end_preview()}
    />
    <output>{shown}</output>
  </label>
}
