// A block's carving, as the tray and the forms show it.
import ../rules/blocks { Block }
import ./picture { Picture }

pub view Face(block: Block) {
  <Picture scene={:block(block)} class="face" aria-hidden="true"/>
}
