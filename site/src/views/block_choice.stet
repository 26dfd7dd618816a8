// Every block with a box to tick, for both forms.
import ../rules/blocks { Block }
import ./face { Face }

pub view BlockChoice(edit blocks: Set<Block>) {
  <fieldset class="carvings">
    <legend>"Blocks"</legend>
    for block in Block.all {
      <label class="pick">
        <Face block={block}/>
        <span>
          <input
            type="checkbox"
            aria-label={block.label}
            checked={@blocks.has(block)}
            on.change={if checked { @blocks.add(block) } else { @blocks.swap_remove(block) }}
          />
          {block.label}
          <b>"{block.length}"</b>
        </span>
      </label>
    }
  </fieldset>
}
