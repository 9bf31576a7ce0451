// What pointers do on the picture.
import ./player
import ./point { Point }
import ./target
import ./wiring { Id }

// The junction that each pointer is holding down.
var pressed = Map<Int, Id>()

pub fn begin(pointer: Int, point: Point) {
  match target.at(player.show.network.wiring, point) {
    :junction(id) => press(pointer, id)
    :nerve(id, stretch) => player.pinch(id, stretch)
    :nothing => {}
  }
}

fn press(pointer: Int, junction: Id) {
  @pressed[pointer] = junction
  player.press(:pointer(pointer), junction)
}

// Sliding from one junction to the next strums them.
pub fn move(pointer: Int, point: Point) {
  held = @pressed.get(pointer) else return
  under = target.junction_at(player.show.network.wiring, point) else return
  if under != held { press(pointer, under) }
}

pub fn end(pointer: Int) {
  @pressed.swap_remove(pointer)
  player.release(:pointer(pointer))
}
