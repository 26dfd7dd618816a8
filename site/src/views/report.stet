// The verdict on each side and corner, laid out as they are on the cloth.
import icons { Icon }
import ../rules/advice
import ../rules/benches { Bench }
import ../rules/borders { Border }
import ../rules/cloths { Side }
import ../state/workshop

pub view Report(bench: Bench) {
  <div class="report">
    for side in Side.all {
      <CornerTag border={bench.border} side={side}/>
      <SideTag bench={bench} side={side}/>
    }
    <div class="advice">
      <p role="status">{advice.first_fault(bench.border, bench.side) else "The border closes."}</p>
      if bench.border.closes() and bench == workshop.bench {
        <button class="primary" on.click={workshop.stamp()}>"Stamp the cloth"</button>
      }
    </div>
  </div>
}

view CornerTag(border: Border, side: Side) {
  join = border.join(side)
  fails_here = not join.passes and join != :unfinished

  <p class="tag corner before-{side.name}" class.good={join.passes} class.bad={fails_here}>
    if join.passes { <Icon name={icons.check}/> } else if fails_here { <Icon name={icons.x}/> }
    <span class="sr-only">"{side.corner}: "</span>
    <span class="verdict">{join.label}</span>
  </p>
}

view SideTag(bench: Bench, side: Side) {
  fit = bench.border.fit(side)

  <button
    class="plain tag edge on-{side.name}"
    class.good={fit == :exact}
    class.bad={fit is :wide_gap | :broken_vine}
    aria-pressed={side == bench.side}
    on.click={workshop.move_to(workshop.bench.turned_to(side))}
  >
    if fit == :exact { <Icon name={icons.check}/> } else if fit != :short { <Icon name={icons.x}/> }
    <span class="sr-only">"{side.label} side: "</span>
    <span class="verdict">{advice.tally(bench.border, side)}</span>
  </button>
}
