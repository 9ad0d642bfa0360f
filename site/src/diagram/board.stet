// The frame in which the picture is panned and zoomed.
import icons { Icon }
import page
import extra/gestures
import extra/zoomable/buttons { Buttons }
import ../case_file
import ../desk
import ../drawing
import ../files
import ./camera
import ./picture { Picture }

pub view Board() {
  <div class="board"><Frame/><Legend/></div>
}

view Frame() {
  var pointers = gestures.Pointers.new()

  task measure {
    await page.watch_rect("#frame", found => if found is some(rect) { camera.resize(rect) })
  }

  <div class="stage">
    <div
      id="frame"
      role="group"
      aria-label="Custody diagram"
      tabindex="0"
      on.pointerdown={if event.button == 0 { @pointers.press(event) }}
      on.pointermove={if @pointers.move(event) is some(motion) { camera.follow(motion) }}
      on.pointerup={@pointers.lift(event)}
      on.pointercancel={@pointers.cancel(event)}
      on.wheel.prevent={camera.follow(gestures.wheel(event))}
      on.keydown={camera.press(event)}
    >
      <div
        class="sheet"
        style.transform="translate({camera.place.x}px, {camera.place.y}px) scale({camera.place.scale})"
      >
        <Picture layout={desk.grid}/>
      </div>
    </div>
    <Buttons
      can_zoom_in={camera.can_zoom_in}
      can_zoom_out={camera.can_zoom_out}
      on.zoom={camera.zoom(value.sqrt())}
    />
    if desk.case.items.is_empty() { <Welcome/> }
  </div>
}

view Legend() {
  <div class="legend">
    <button class="small primary" on.click={drawing.add_seizure()}>
      <Icon name={icons.plus}/>"Add a seizure"
    </button>
    <span class="key gap">"Has a gap"</span>
    <span class="key doubt">"Downstream of a gap"</span>
    <span class="hint wide-only">"Click a box to edit it. Drag or scroll to move around."</span>
  </div>
}

view Welcome() {
  <div class="welcome">
    <h2>"Start with the first seizure"</h2>
    <p>
      "Draw a box for each receipt, and copy in its times, signers, seals and weights. The gaps appear as you go. Nothing leaves this browser."
    </p>
    <button class="primary" on.click={drawing.add_seizure()}>"Draw the first seizure"</button>
    <button class="link" on.click={files.start(case_file.example())}>"Open the example"</button>
  </div>
}
