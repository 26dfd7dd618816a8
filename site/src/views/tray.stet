// The blocks that a player can choose from.
import browser
import ../paint/scenes
import ../rules/blocks { Block }
import ../rules/cloths { blocks_for }
import ../state/workshop

pub view Tray() {
  <section class="tray" aria-label="Blocks">
    <h2>"Blocks " <small>"for the {workshop.bench.side.name} side"</small></h2>
    <div class="blocks">
      for block in blocks_for(workshop.cloth) {
        <button
          class="plain"
          aria-label="{block.label}, {block.length} long"
          on.click={workshop.add(block)}
        >
          <Face block={block}/>
          <span>{block.label} <b>"{block.length}"</b></span>
        </button>
      }
    </div>
  </section>
}

view Face(block: Block) {
  <canvas class="face" aria-hidden="true" on.mount={scenes.paint_block(element, block)}></canvas>
}
