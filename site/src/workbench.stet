// The diagram, with a panel beside it, or under it on a phone.
import extra/panes { Pane, Panes }
import ./desk
import ./diagram/board { Board }
import ./panels/editor { Editor }
import ./panels/gap_list { GapList }

const narrow_window = "(max-width: 760px)"

const side_by_side = [
  Pane { label: "Diagram", least: 300 },
  Pane { label: "Details", size: 390, least: 340 },
]

const stacked = [
  Pane { label: "Diagram", size: 300, least: 60 },
  Pane { label: "Details", least: 120 },
]

pub view Workbench() {
  var is_narrow = Window.matches_media(narrow_window)

  task follow_window {
    loop {
      await Window.wait_for(["resize"])
      @is_narrow = Window.matches_media(narrow_window)
    }
  }

  <Panes
    key={@is_narrow}
    panes={if @is_narrow { stacked } else { side_by_side }}
    is_stacked={@is_narrow}
  >
    view pane(index) {
      if index == 0 { <Board/> } else { <Details/> }
    }
  </Panes>
}

view Details() {
  <aside class="details">
    if desk.selected_spot is some(spot) {
      step = desk.case.step(spot)
      <Editor key={step.id} spot={spot} item={desk.case.items[spot.item]} step={step}/>
    } else {
      <GapList/>
    }
  </aside>
}
