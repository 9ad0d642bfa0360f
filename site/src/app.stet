import widgets/dialog
import widgets/tabs
import widgets/toasts
import widgets/tooltips
import ./commands
import ./desk
import ./navigate { Screen }
import ./screens/memo_page { MemoPage }
import ./screens/people_list { PeopleList }
import ./screens/receipts { Receipts }
import ./screens/results { Results }
import ./screens/witness_list { WitnessList }
import ./top_bar { TopBar }
import ./workbench { Workbench }

view Page() {
  <div
    class="app"
    on.keydown={commands.press(event)}
    on.beforeinput={commands.replace_browser_undo(event.handle)}
    on.focusin={desk.end_undo_step()}
  >
    <TopBar/>
    <main>
      <tabs.Tabs
        id="views"
        aria-label="Views"
        items={Screen.all}
        selected={navigate.screen}
        on.select={navigate.to_screen(value)}
      >
        view label(screen) { {screen.title} }
      </tabs.Tabs>
      <tabs.Panel id="views" key={navigate.screen}>
        match navigate.screen {
          :diagram => <Workbench/>
          :questions => <WitnessList/>
          :results => <Results/>
          :receipts => <Receipts/>
          :people => <PeopleList/>
          :memo => <MemoPage/>
        }
      </tabs.Panel>
    </main>
    <dialog.ConfirmDialog/>
    <toasts.ToastList/>
    <tooltips.Tooltips/>
  </div>
}
