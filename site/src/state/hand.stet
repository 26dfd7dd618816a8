// Dragging. Nothing in the workshop changes until a block is let go, so a drag that's interrupted
// leaves nothing to undo.
import page
import ../rules/benches { Bench }
import ../rules/blocks { Block }
import ../rules/grips { Grip }
import ../rules/layout { Spot }
import ./fingers
import ./press
import ./workshop

// A press that moves by fewer pixels than this is a click.
const wobble = 5.0

// A finger on the cloth may roll by this many pixels, and still be tapping.
const finger_roll = 10.0

// `origin` is the bench that the drag began on, and x and y are in the window's pixels.
pub data Drag { grip: Grip, origin: Bench, pointer: Int, x: F64, y: F64, spot: Spot? = none }

var drag: Drag? = none

// The browser follows a drag from a tray's button with a click on it, which mustn't lay another
// block. Nor must a press there that a pinch kept from becoming a drag.
var has_dragged = false

// The bench as it would be if the block were let go now.
pub live preview = landing(@drag) else workshop.bench

// The drag, while its block has nowhere to land.
pub live airborne = if @drag is some(drag)
    and drag.spot is not none
    and @preview == drag.grip.rest {
  some(drag)
} else {
  none
}

fn landing(held: Drag?) -> Bench? {
  Drag { grip, spot, .. } = try held
  grip.dropped(try spot) catch _ { grip.rest }
}

// A key may change the bench, or start the stamping, in the middle of a drag.
task abandon_stale_drag {
  restart on workshop.bench, press.print

  if @drag?.origin != workshop.bench or press.print is not none { cancel() }
}

task abandon_drag_for_pinch {
  fingers.watch(() => {
    cancel()
    @has_dragged = true
  })
}

pub fn press_tray(block: Block, event: PointerEvent) {
  if can_grab(event) { grab(grips.from_tray(workshop.bench, block), event) }
}

pub fn click_tray(block: Block, event: PointerEvent) {
  is_from_keyboard = event.click_count == 0
  if is_from_keyboard or not @has_dragged { workshop.add(block) }
}

pub fn press_cloth(event: PointerEvent) {
  if not can_grab(event) { return }
  spot = spot_under(event) else return
  workshop.move_to(grips.pressed(workshop.bench, spot))
  grab(grips.from_cloth(workshop.bench, spot) else return, event)
}

fn can_grab(event: PointerEvent) -> Bool {
  is_free = not fingers.are_pinching() and (@drag is none or @drag?.pointer == event.id)
  is_free and press.print is none and event.button == 0
}

fn grab(take grip: Grip, event: PointerEvent) {
  @has_dragged = false
  @drag = Drag {
    grip,
    origin: workshop.bench,
    pointer: event.id,
    x: event.client_x,
    y: event.client_y,
  }
}

fn Drag.distance_to(self, event: PointerEvent) -> F64 {
  (event.client_x - @x).hypot(event.client_y - @y)
}

fn move(event: PointerEvent) {
  held = @drag else return
  is_still = held.spot is none and held.distance_to(event) < wobble
  if event.id != held.pointer or is_still { return }
  @has_dragged = true
  @drag = Drag { ..held, x: event.client_x, y: event.client_y, spot: spot_under(event) }
}

// A press on a tray's button is a click until the pointer leaves that button.
pub fn move_from_tray(event: PointerEvent) {
  is_on_button = 0.0 <= event.x <= event.width and 0.0 <= event.y <= event.height
  if @has_dragged or not is_on_button { move(event) }
}

// A finger on the cloth is tapping until it has gone further than it could roll.
pub fn move_from_cloth(event: PointerEvent) {
  held = @drag else return
  is_rolling = event.touch and held.distance_to(event) <= finger_roll
  if @has_dragged or not is_rolling { move(event) }
}

pub fn release(event: PointerEvent) {
  if @drag?.pointer != event.id { return }
  held = @drag.take() else return
  spot = held.spot else return
  workshop.move_to(held.grip.dropped(spot) catch no_room { return workshop.refuse(no_room) })
}

pub fn cancel() { @drag = none }

fn spot_under(event: PointerEvent) -> Spot? {
  box = try page.rect("#cloth")
  scale = layout.full_width(workshop.cloth) / box.width
  layout.locate(workshop.cloth, (event.client_x - box.x) * scale, (event.client_y - box.y) * scale)
}
