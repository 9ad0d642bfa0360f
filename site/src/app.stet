import icons { Icon }
import widgets/tooltips
import ./diagram/board { Board }

view Page() {
  <div class="app">
    <header class="top-bar">
      <h1><Icon name={icons.workflow}/><span>"Evidence Custody Diagram"</span></h1>
    </header>
    <main><Board/></main>
    <tooltips.Tooltips/>
  </div>
}
