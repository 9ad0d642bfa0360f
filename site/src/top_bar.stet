import icons { Icon }
import ./desk

pub view TopBar() {
  <header class="top-bar">
    <h1><Icon name={icons.workflow}/><span class="wide-only">"Evidence Custody Diagram"</span></h1>
    <input
      aria-label="Case name"
      placeholder="Name this case"
      value={desk.case.title}
      on.input={desk.rename(value)}
    />
    <IconButton
      label="Undo"
      icon={icons.undo_2}
      disabled={not desk.can_undo}
      on.click={desk.undo()}
    />
    <IconButton
      label="Redo"
      icon={icons.redo_2}
      disabled={not desk.can_redo}
      on.click={desk.redo()}
    />
  </header>
}

view IconButton(label: Str, icon: icons.Drawing, ...button) {
  <button class="ghost icon" aria-label={label} data-tip={label} ...><Icon name={icon}/></button>
}
