// What the keyboard does.
import ./anatomy
import ./player

pub fn down(event: KeyEvent) {
  if event.in_text_field or event.ctrl or event.meta or event.alt { return }
  part = anatomy.part_for_key(event.key) else return
  event.prevent_default()
  if not event.repeat { player.press(:key(part.key), part.id()) }
}

pub fn up(event: KeyEvent) { player.release(:key(event.key.lower_ascii())) }
