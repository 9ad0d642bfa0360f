import icons { Icon }
import widgets/tooltips
import ./desk
import ./diagram/picture { Picture }

view Page() {
  <div class="app">
    <header class="top-bar">
      <h1><Icon name={icons.workflow}/><span>"Evidence Custody Diagram"</span></h1>
    </header>
    <main><Picture/></main>
    <tooltips.Tooltips/>
  </div>
}
