// The form that orders a cloth made to measure. It starts from the cloth on the table.
import ../rules/cloths { Gaps, Stock, longest_side, shortest_side }
import ../rules/ledgers { Refusal, most_made }
import ../rules/orders { Choices, Dimensions }
import ../state/panels
import ../state/workshop
import ./block_choice { BlockChoice }
import ./dialogs { FormFooter, TitledDialog }
import ./picture { Picture }

type Answer = not_allowed | refused(Refusal)

pub view OrderForm() {
  var width = "{workshop.cloth.width}"
  var height = "{workshop.cloth.height}"
  var gaps = workshop.cloth.gaps
  var blocks = workshop.cloth.blocks
  var colors = workshop.cloth.colors

  // It goes as soon as a choice changes, since it may no longer be true.
  var answer: Answer? = none

  fn take_order() {
    size = Dimensions.read(@width, @height) else {
      @answer = :not_allowed
      return
    }

    workshop.order(Choices { size, gaps: @gaps, blocks: @blocks, colors: @colors }) catch refusal {
      @answer = :refused(refusal)
      return
    }

    panels.close()
  }

  fn fill_in(size: Dimensions) {
    @width = "{size.width}"
    @height = "{size.height}"
    @answer = none
    Window.focus("take-order")
  }

  <TitledDialog
    class="made-to-measure"
    aria-label="Made to measure"
    heading="Made to measure"
    on.close={panels.close()}
  >
    <form on.submit={take_order()} on.input={@answer = none}>
      <div class="measures">
        <label>"Width" <input inputmode="numeric" autocomplete="off" value={edit @width}/></label>
        <label>"Height" <input inputmode="numeric" autocomplete="off" value={edit @height}/></label>
        <GapChoice gaps={edit @gaps}/>
      </div>
      <BlockChoice blocks={edit @blocks}/>
      <ColorChoice colors={edit @colors}/>
      <FormFooter id="take-order" label="Take the order" refusal={@answer.map(wording)}>
        if @answer is some(:refused(:no_border(some(size)))) {
          <button type="button" on.click={fill_in(size)}>
            "Use {size.width} by {size.height}"
          </button>
        }
      </FormFooter>
    </form>
  </TitledDialog>
}

view GapChoice(edit gaps: Gaps) {
  <fieldset class="gaps">
    <legend>"Gaps on each side"</legend>
    for count, label in ["No gaps", "One gap", "Two gaps"] key count {
      <label class="pick">
        <input type="radio" name="gaps" checked={@gaps == count} on.change={@gaps = count}/>
        {label}
      </label>
    }
  </fieldset>
}

view ColorChoice(edit colors: Stock) {
  <fieldset class="colors">
    <legend>"Colors"</legend>
    for stock in Stock.all {
      <label class="pick">
        <Picture scene={:colors(stock)} aria-hidden="true"/>
        <span>
          <input type="radio" name="colors" checked={@colors == stock} on.change={@colors = stock}/>
          {stock.label}
        </span>
      </label>
    }
  </fieldset>
}

fn wording(answer: Answer) -> Text {
  no_border = "These blocks and gaps can't close a border with four rosettes and an elephant"
  match answer {
    :not_allowed => "Width and height have to be whole numbers from {shortest_side} to {longest_side}. The width has to be at least the height, and at most one and a half times it."
    :refused(:shelf_full) =>
      "The shelf is full. Throw away one of your {most_made} cloths to make room."
    :refused(:no_border(some(size))) =>
      "{no_border} at this size. The nearest that works is {size.width} by {size.height}."
    :refused(:no_border(none)) => "No size works. {no_border}."
  }
}
