// The buttons that add the next box, or move or delete this one.
import icons { Icon }
import ../desk
import ../drawing
import ../rules/case { Spot }
import ../rules/step { Step }

pub view EditorFooter(spot: Spot, step: Step) {
  <footer>
    <div class="additions">
      for kind in step.kind.followers() {
        <button
          class="small kind-{kind.name}"
          aria-label="Add a {kind.title.lower_ascii()}"
          on.click={drawing.add_after(step.id, kind)}
        >
          "+ {kind.title}"
        </button>
      }
    </div>
    <div>
      if not step.kind.is_first {
        <SwapButton
          label="Move up"
          icon={icons.arrow_up}
          first={Spot { ..spot, position: spot.position - 1 }}
        />
        <SwapButton label="Move down" icon={icons.arrow_down} first={spot}/>
      }
      <button class="small ghost delete" on.click={drawing.delete(step.id)}>
        <Icon name={icons.trash_2}/>"Delete"
      </button>
    </div>
  </footer>
}

view SwapButton(label: Str, icon: icons.Drawing, first: Spot) {
  <button
    class="small ghost"
    disabled={not desk.case.can_swap_with_next(first)}
    on.click={drawing.swap_with_next(first)}
  >
    <Icon name={icon}/>{label}
  </button>
}
