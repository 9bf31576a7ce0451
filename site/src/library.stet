// Which body is on the stage, and the saving of each one's changes.
import json { Json }
import storage
import widgets/dialog
import ./bodies { Body, Piece }
import ./occasions
import ./player
import ./taps { Cue }
import ./tools
import ./undoing
import ./workshop

// Only the bodies that have been changed are here.
data Shelf is Json { pieces: Map<Body, Piece> = Map() }

live shelf = storage.slot("bodies", Shelf {}, on.outside_change: follow_other_tab())
live last_chosen = storage.slot("chosen", Body.twinge)

pub var current = Body.twinge

// The piece as it was when it was last opened or saved.
var kept = Body.twinge.original()

pub live is_changed = player.piece != @current.original()

live has_gift = @shelf.value.pieces.has(:gift)

pub live choices = Body.all.filter(body => body != :gift or @current == :gift or @has_gift)

fn saved(body: Body) -> Piece { @shelf.value.pieces.get(body) else body.original() }

task keep_saved {
  open(@last_chosen.value)
  loop {
    await until player.piece != @kept
    save()
  }
}

fn save() {
  @kept = player.piece
  (body, changed) = (@current, if @is_changed { some(player.piece) } else { none })
  @shelf.change(it => {
    if changed is some(latest) { it.pieces[body] = latest } else { _ = it.pieces.swap_remove(body) }
  })
}

fn open(body: Body) {
  occasions.make_way(:other_body)
  @current = body
  @kept = saved(body)
  player.load(@kept)
}

fn follow_other_tab() {
  if saved(@current) == @kept { return }

  occasions.make_way(:other_tab)
  @kept = saved(@current)
  workshop.switch_to(@kept)
}

// Puts a body on the stage and sets it going. Choosing the one that's there starts it again.
pub fn choose(body: Body) {
  if body == @current { player.hush() } else { open(body) }
  @last_chosen.set(body)
  player.resume()
  player.begin()
  for part in body.opening() { player.cue(Cue { junction: part.id() }) }
}

// Only `ask_to_reset` makes one, so no body can be reset without that.
pub check Consent { body: Body }

pub fn ask_to_reset(body: Body) -> Consent? {
  // Reset takes her changes only if she says so.
  claim result is none or dialog.confirm returned true
  claim if result is some(consent) { consent.body == body }

  is_wanted = await dialog.confirm(
    "Reset {body.label}?",
    detail: "Your changes to {body.label} will go, and it will be as it came.",
    accept: "Reset it",
    decline: "Keep my changes",
    is_destructive: true,
  )
  if is_wanted { Consent { body } } else { none }
}

pub fn reset(consent: Consent) {
  // A link may have put another body on the stage while she was being asked.
  claim if old @current != consent.body { undoing.replace_piece never called }

  if @current != consent.body { return }
  tools.select(:nothing)
  undoing.replace_piece(@current.original())
}

fn would_replace_gift(gift: Piece) -> Bool {
  @shelf.value.pieces.get(:gift) is some(earlier) and earlier != gift
}

// Only `ask_to_receive` makes one, so no gift can get in without that.
pub check Welcome { gift: Piece }

pub fn ask_to_receive(gift: Piece) -> Welcome? {
  // A link replaces a body of hers only if she says so.
  claim result is none or would_replace_gift(gift) returned false or dialog.confirm returned true

  if would_replace_gift(gift) {
    is_wanted = await dialog.confirm(
      "Replace your Gift body?",
      detail: "There's room for only one, so this link's body would take the place of yours, with any changes that you've made. To keep both, first share yours and save its link.",
      accept: "Replace it",
      decline: "Keep mine",
      is_destructive: true,
    )
    if not is_wanted { return none }
  }

  Welcome { gift }
}

// There's room for one gift, and Undo brings back the one that this replaces.
pub fn receive(welcome: Welcome) {
  if @current == :gift and not would_replace_gift(welcome.gift) {
    // She hasn't been asked, so Undo has to stay.
    stop_for_link()
    undoing.replace_gift(welcome.gift)
  } else if @has_gift {
    open(:gift)
    undoing.replace_gift(welcome.gift)
  } else {
    // A first gift replaces nothing, so it's no step.
    open(:gift)
    player.load(welcome.gift)
  }

  @last_chosen.set(:gift)
}

fn stop_for_link() {
  occasions.make_way(:unasked_link)
  player.load(player.piece)
}
