// The form that changes the blocks on a cloth of mine. It opens over the shelf.
import ../rules/blocks { Block }
import ../rules/cloths { Cloth }
import ../rules/ledgers { Objection }
import ../state/workshop
import ./block_choice { BlockChoice }
import ./dialogs { FormFooter, TitledDialog }

pub view ChangeForm(cloth: Cloth, on.close) {
  var blocks = cloth.blocks

  // It goes as soon as a tick changes, since it may no longer be true.
  var objection: Objection? = none

  fn use_blocks() {
    workshop.change_blocks(cloth, @blocks) catch refusal {
      @objection = refusal
      return
    }

    on.close()
  }

  <TitledDialog
    class="change-blocks"
    aria-label="Change the blocks"
    heading="Change the blocks"
    note="{cloth.width} × {cloth.height}"
    on.close={on.close()}
  >
    <form on.submit={use_blocks()} on.input={@objection = none}>
      <BlockChoice blocks={edit @blocks}/>
      <FormFooter label="Use these blocks" refusal={@objection.map(wording)}/>
    </form>
  </TitledDialog>
}

fn wording(objection: Objection) -> Text {
  match objection {
    :not_mine => "Another tab has thrown this cloth away."
    :in_best_print(blocks) => "Your best print has {listed(blocks)}, which can't be unticked."
    :in_draft(blocks) =>
      "You've laid {listed(blocks)} on this cloth. Lift a block before you untick it."
    :no_border =>
      "These blocks can't close a border with four rosettes and an elephant on this cloth."
    :costs_a_star(herd) => "With these blocks the customer would ask for {herd} elephants, so your best print would lose a star."
    :same_as_another => "Another of your cloths already has this size, gaps, colors and blocks."
  }
}

fn listed(blocks: [Block]) -> Text {
  names = blocks.map(block => "the {block.label.lower_ascii()}")
  last = names.size - 1
  if last == 0 { names[0] } else { "{names[..last].join(", ")} and {names[last]}" }
}

expect listed([:mother]) == "the mother and calf"
expect listed([:elephant, :tendril, :sprig]) == "the elephant, the tendril and the sprig"
