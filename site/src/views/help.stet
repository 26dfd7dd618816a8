// How to play. The sample corners are drawn and judged by the same code as a player's own.
import icons { Icon }
import widgets/shortcuts
import ../rules/corners
import ../rules/rows { Laid }
import ../state/commands
import ./dialogs { TitledDialog }
import ./picture { Picture }

pub view Help() {
  var is_open = false

  <button on.click={@is_open = true}><Icon name={icons.book_open}/>"How to play"</button>
  if @is_open {
    <TitledDialog
      class="help"
      aria-label="How to play"
      heading="A border is easy until it reaches a corner"
      on.close={@is_open = false}
    >
      <Rules/>
      <Samples/>
      <p>
        "Once the vine meets itself all the way around, the cloth is stamped. Every cloth can earn all three stars."
      </p>
      <details>
        <summary>"Keys"</summary>
        <shortcuts.Sheet commands={commands.keyed}/>
      </details>
    </TitledDialog>
  }
}

view Rules() {
  <ol>
    <li>
      <b>"Fill each side exactly. "</b>
      "Some cloths allow gaps of one unit, which the printer bridges with a brush."
    </li>
    <li>
      <b>"Keep the vine whole. "</b>
      "It runs in three lanes, and has to enter each block where it left the last. Any block can be flipped."
    </li>
    <li>
      <b>"Mind the corners. "</b>
      "Each side is cut off along the diagonal. The two vines have to meet there, and no elephant may be cut. Two flowers of a kind, cut through their hearts, make a rosette."
    </li>
  </ol>
}

view Samples() {
  marigold = [Laid { block: :marigold, at: 0 }, Laid { block: :sprig, at: 4 }]
  late_marigold = [Laid { block: :marigold, at: 1 }, Laid { block: :tendril, at: 5 }]
  creeper = [Laid { block: :creeper, at: 1 }, Laid { block: :curl, at: 5, is_flipped: true }]
  sprigs = [Laid { block: :sprig, at: 0 }, Laid { block: :sprig, at: 3 }]
  elephant = [Laid { block: :elephant, at: 1 }]

  <div class="samples">
    <Sample one={marigold} other={marigold}/>
    <Sample one={marigold} other={late_marigold}/>
    <Sample one={creeper} other={sprigs}/>
    <Sample one={elephant} other={elephant}/>
  </div>
}

view Sample(one: [Laid], other: [Laid]) {
  join = corners.join(one, other)

  <figure>
    <Picture scene={:corner(one, other)} aria-hidden="true"/>
    <figcaption class="tag" class.good={join.passes} class.bad={not join.passes}>
      if join.passes { <Icon name={icons.check}/> } else { <Icon name={icons.x}/> }
      {join.label}
    </figcaption>
  </figure>
}
