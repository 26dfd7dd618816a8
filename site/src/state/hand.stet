// Dragging. Nothing in the workshop changes until a block is let go, so a drag that's interrupted
// leaves nothing to undo.
import page
import ../rules/benches { Bench }
import ../rules/blocks { Block }
import ../rules/grips { Grip }
import ../rules/layout { Spot }
import ./fingers
import ./press
import ./workshop

// A pointer that moves by fewer pixels than this is clicking.
const wobble = 5.0

// A finger on the cloth may roll by this many pixels, and still be tapping.
const finger_roll = 10.0

// A pointer that went down on a block, at x and y in the window's pixels. `origin` is the bench as
// it was then.
pub data Hold { grip: Grip, origin: Bench, pointer: Int, x: F64, y: F64 }

// Where that pointer has since carried the block, in the window and on the cloth.
pub data Drag { hold: Hold, x: F64, y: F64, spot: Spot }

// What has become of the last block that was taken hold of.
type Gesture =
  | idle
  // It may still turn out to be a click or a tap.
  | holding(Hold)
  | dragging(Drag)
  // The drag has been let go, or abandoned.
  | dragged
  // A second finger has landed.
  | pinched

var gesture = Gesture.idle

fn Gesture.hold(self) -> read Hold? {
  match self {
    :holding(hold) => hold
    :dragging(drag) => drag.hold
    :idle | :dragged | :pinched => none
  }
}

// The bench as it would be if the block were let go now.
pub live preview = if @gesture is :dragging(drag) { landing(drag) } else { workshop.bench }

// The drag, while its block has nowhere to land.
pub live airborne = if @gesture is :dragging(drag) and @preview == drag.hold.grip.rest {
  some(drag)
} else {
  none
}

fn landing(drag: Drag) -> Bench {
  drag.hold.grip.dropped(drag.spot) catch _ { drag.hold.grip.rest }
}

// A key may change the bench, or start the stamping, in the middle of a drag.
task abandon_stale_drag {
  restart on workshop.bench, press.print

  if @gesture.hold()?.origin != workshop.bench or press.print is not none { cancel() }
}

task abandon_drag_for_pinch { fingers.watch(() => @gesture = :pinched) }

pub fn press_tray(block: Block, event: PointerEvent) {
  if can_grab(event) { grab(grips.from_tray(workshop.bench, block), event) }
}

// The browser may send a tray's button a click after a drag or a pinch, which mustn't lay a block.
pub fn click_tray(block: Block, event: PointerEvent) {
  is_from_keyboard = event.click_count == 0
  if is_from_keyboard or @gesture is :idle | :holding(_) { workshop.add(block) }
}

pub fn press_cloth(event: PointerEvent) {
  if not can_grab(event) { return }
  spot = spot_under(event) else return
  workshop.move_to(grips.pressed(workshop.bench, spot))
  grab(grips.from_cloth(workshop.bench, spot) else return, event)
}

fn can_grab(event: PointerEvent) -> Bool {
  is_busy = @gesture.hold() is some(hold) and hold.pointer != event.id
  not is_busy and not fingers.are_pinching() and press.print is none and event.button == 0
}

fn grab(take grip: Grip, event: PointerEvent) {
  @gesture = :holding(Hold {
    grip,
    origin: workshop.bench,
    pointer: event.id,
    x: event.client_x,
    y: event.client_y,
  })
}

// Where a pointer is heard to move.
pub type Surface = tray | cloth

// Whether this move turns a hold into a drag, which it then stays, even if the pointer comes back.
fn Hold.becomes_a_drag(self, surface: Surface, event: PointerEvent) -> Bool {
  distance = (event.client_x - @x).hypot(event.client_y - @y)
  is_on_button = 0.0 <= event.x <= event.width and 0.0 <= event.y <= event.height
  match surface {
    :tray => distance >= wobble and not is_on_button
    :cloth if event.touch => distance > finger_roll
    :cloth => distance >= wobble
  }
}

pub fn move(surface: Surface, event: PointerEvent) {
  hold = @gesture.hold() else return
  if event.id != hold.pointer { return }
  if @gesture is :holding(_) and not hold.becomes_a_drag(surface, event) { return }
  spot = spot_under(event) else return
  @gesture = :dragging(Drag { hold, x: event.client_x, y: event.client_y, spot })
}

pub fn release(event: PointerEvent) {
  if @gesture.hold()?.pointer != event.id { return }
  ended = @gesture
  cancel()
  :dragging(Drag { hold, spot, .. }) = ended else return
  workshop.move_to(hold.grip.dropped(spot) catch no_room { return workshop.refuse(no_room) })
}

// Lets go of any block, and leaves it where it came from.
pub fn cancel() {
  match @gesture {
    :holding(_) => @gesture = :idle
    :dragging(_) => @gesture = :dragged
    :idle | :dragged | :pinched => {}
  }
}

fn spot_under(event: PointerEvent) -> Spot? {
  box = try page.rect("#cloth")
  scale = layout.full_width(workshop.cloth) / box.width
  layout.locate(workshop.cloth, (event.client_x - box.x) * scale, (event.client_y - box.y) * scale)
}
