import icons { Icon }
import widgets/dialog
import widgets/tooltips
import ./workbench { Workbench }

view Page() {
  <div class="app">
    <header class="top-bar">
      <h1><Icon name={icons.workflow}/><span>"Evidence Custody Diagram"</span></h1>
    </header>
    <main><Workbench/></main>
    <dialog.ConfirmDialog/>
    <tooltips.Tooltips/>
  </div>
}
