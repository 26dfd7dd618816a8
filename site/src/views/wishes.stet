// What the customer has ordered, and how near the border comes to it.
import icons { Icon }
import ../rules/advice
import ../rules/borders { Border }
import ../rules/prints { Wish }

pub view Wishes(border: Border) {
  cloth = border.cloth

  <section class="order" aria-label="The order">
    <h2>"{cloth.label} " <small>"{cloth.width} × {cloth.height}"</small></h2>
    <p>{advice.gap_rule(cloth)}</p>
    <ul>
      for wish in Wish.all {
        <li class.granted={prints.grants(border, wish)}>
          <Icon name={icons.star}/>
          <span>{wording(wish)}</span>
          <b>{progress(border, wish)}</b>
        </li>
      }
    </ul>
  </section>
}

table wording(wish: Wish) -> Str {
  :closed     => "A border that closes"
  :rosettes   => "A rosette in every corner"
  :procession => "Elephants marching one way"
}

fn progress(border: Border, wish: Wish) -> Text {
  match wish {
    :closed => if border.closes() { "closed" } else { "open" }
    :rosettes => "{prints.rosettes(border)} of 4"
    :procession => "{prints.procession(border)} of {border.cloth.herd}"
  }
}
