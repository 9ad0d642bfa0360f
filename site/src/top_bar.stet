import icons { Icon }
import uploads { FileButton }
import ./desk
import ./files
import ./rules/case { Case }
import ./salvage

pub view TopBar() {
  <header class="top-bar">
    <h1 aria-label="Evidence Custody Diagram">
      <Icon name={icons.workflow}/><span class="words">"Evidence Custody Diagram"</span>
    </h1>
    <input
      aria-label="Case name"
      placeholder="Name this case"
      value={desk.case.title}
      on.input={desk.rename(value)}
    />
    <IconButton
      label="Undo"
      icon={icons.undo_2}
      disabled={not desk.can_undo}
      on.click={desk.undo()}
    />
    <IconButton
      label="Redo"
      icon={icons.redo_2}
      disabled={not desk.can_redo}
      on.click={desk.redo()}
    />
    <button class="ghost" aria-label="New case" on.click={files.start(Case { items: [] })}>
      <Icon name={icons.file_plus}/><span class="words">"New case"</span>
    </button>
    <FileButton
      class="ghost"
      aria-label="Open file"
      accept=".json"
      multiple={false}
      on.files={for file in value { files.open(file) }}
    >
      <Icon name={icons.folder_open}/><span class="words">"Open file"</span>
    </FileButton>
    <button class="ghost" aria-label="Save file" on.click={files.save()}>
      <Icon name={icons.download}/><span class="words">"Save file"</span>
    </button>
  </header>
  for index, text in salvage.texts key text { <Unreadable number={index + 1} text={text}/> }
}

view Unreadable(number: Int, text: Str) {
  <div class="alert danger" role="alert">
    <p>
      "A case kept in this browser couldn't be read. You can download it just as it was stored."
      if desk.is_unreadable { " This is the example. Open your latest file to go on." }
    </p>
    <button
      class="small"
      aria-label="Download unreadable case {number}"
      on.click={salvage.download(text)}
    >
      "Download"
    </button>
    <button
      class="small"
      aria-label="Discard unreadable case {number}"
      on.click={salvage.discard(text)}
    >
      "Discard"
    </button>
  </div>
}

view IconButton(label: Str, icon: icons.Drawing, ...button) {
  <button class="ghost icon" aria-label={label} data-tip={label} ...><Icon name={icon}/></button>
}
