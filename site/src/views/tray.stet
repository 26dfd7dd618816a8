// The blocks that a player can choose from.
import ../rules/blocks { Block }
import ../state/hand
import ../state/workshop
import ./face { Face }

pub view Tray() {
  <section class="tray" aria-label="Blocks">
    <h2>"Blocks " <small>"for the {workshop.bench.side.name} side"</small></h2>
    <div class="blocks">
      for block in workshop.cloth.offered() {
        <button
          class="plain"
          aria-label="{block.label}, {block.length} long"
          on.click={hand.click_tray(block, event)}
          on.pointerdown={hand.press_tray(block, event)}
          on.pointermove={hand.move(:tray, event)}
          on.pointerup={hand.release(event)}
          on.pointercancel={hand.cancel()}
        >
          <Face block={block}/>
          <span>{block.label} <b>"{block.length}"</b></span>
        </button>
      }
    </div>
    <p>
      "Click a block to lay it, or drag it to any side. Once it's down, you can slide it along, flip it, or drag it off again."
    </p>
  </section>
}

// The block that's being carried, which follows the pointer until it's over a side with room for
// it.
pub view Carried() {
  drag = hand.airborne else return

  <div
    class="carried"
    class.flipped={drag.hold.grip.is_flipped}
    style.left="{drag.x}px"
    style.top="{drag.y}px"
  >
    <Face block={drag.hold.grip.block}/>
  </div>
}
