// The boxes, the arrows between them and the flags on them.
import icons { Icon }
import widgets/menus
import ../desk
import ../drawing
import ../kinds { KindIcon }
import ../navigate
import ../report/words
import ../rules/step { Step }
import ./card { Card }
import ./geometry
import ./layout { Layout }
import ./scene { Node, scene }

live traced = if desk.traced_gap is some(gap) { [gap] } else { desk.gaps }

pub view Picture(layout: Layout) {
  live nodes = scene(desk.case, layout, desk.gaps, @traced)

  (width, height) = (geometry.width(layout), geometry.height(layout))
  box_height = geometry.box_height(layout)

  <div
    class="picture"
    class.tracing={desk.traced_gap is not none}
    style.width="{width}px"
    style.height="{height}px"
  >
    <svg class="arrows" width={width} height={height} aria-hidden="true">
      for node in @nodes { <Arrow node={node} box_height={box_height}/> }
    </svg>
    for node in @nodes { <StepBox node={node} box_height={box_height}/> }
  </div>
}

view Arrow(node: Node, box_height: Int) {
  from = node.from else return

  <g
    id="arrow-{node.id}"
    class="arrow"
    class.in-doubt={node.is_in_doubt}
    class.broken={node.lacks_handover()}
  >
    <path class="shaft" d={geometry.arrow(from, node.cell, box_height)}/>
    <path class="head" d={geometry.arrowhead(node.cell, box_height)}/>
  </g>
}

view StepBox(node: Node, box_height: Int) {
  <div
    class="node kind-{node.step.kind.name}"
    class.in-doubt={node.is_in_doubt}
    class.last={node.is_last}
    class.cited={node.is_cited}
    style.left="{geometry.left(node.cell)}px"
    style.top="{geometry.top(node.cell, box_height)}px"
    style.width="{geometry.box_width}px"
    style.height="{box_height}px"
    on.keyup={if event.key == "Tab" { navigate.bring_into_view(node.id) }}
  >
    if node.wait is some(minutes) { <span class="wait">{words.duration(minutes)}</span> }
    <div class="flags">
      for gap in node.gaps {
        <button
          class="plain flag"
          class.traced={desk.selection == :gap(gap.number)}
          aria-label="Gap {gap.number}: {gap.title}"
          data-tip={gap.summary}
          on.click={navigate.to_gap(gap.number)}
        >
          <b>"{gap.number}"</b>
          if node.gaps.size == 1 { " {gap.title}" }
        </button>
      }
    </div>
    <button
      id="box-{node.id}"
      class="plain box"
      class.flagged={not node.gaps.is_empty()}
      aria-current={desk.selection == :step(node.id)}
      on.click={navigate.to_step(node.id)}
    >
      <Card item={node.item} step={node.step}/>
    </button>
    <AddMenu step={node.step}/>
  </div>
}

view AddMenu(step: Step) {
  <menus.Menu class="plain add" aria-label="Add a box after {words.receipt(step)}">
    view label() { <Icon name={icons.plus}/> }
    for kind in step.kind.followers() {
      <menus.MenuItem on.click={drawing.add_after(step.id, kind)}>
        <KindIcon kind={kind}/>{kind.title}
      </menus.MenuItem>
    }
  </menus.Menu>
}
