import widgets/dialog
import widgets/tooltips
import ./commands
import ./desk
import ./top_bar { TopBar }
import ./workbench { Workbench }

view Page() {
  <div class="app" on.keydown={commands.press(event)} on.focusin={desk.leave_field()}>
    <TopBar/>
    <main><Workbench/></main>
    <dialog.ConfirmDialog/>
    <tooltips.Tooltips/>
  </div>
}
