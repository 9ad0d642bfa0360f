// The frame in which the picture is panned and zoomed.
import page
import extra/gestures
import extra/zoomable/buttons { Buttons }
import ./camera
import ./picture { Picture }

pub view Board() {
  var pointers = gestures.Pointers.new()

  task measure {
    await page.watch_rect("#frame", found => if found is some(rect) { camera.resize(rect) })
  }

  <div class="board">
    <div
      id="frame"
      role="group"
      aria-label="Custody diagram"
      tabindex="0"
      on.pointerdown={if event.button == 0 { @pointers.press(event) }}
      on.pointermove={if @pointers.move(event) is some(motion) { camera.follow(motion) }}
      on.pointerup={@pointers.lift(event)}
      on.pointercancel={@pointers.cancel(event)}
      on.wheel.prevent={camera.follow(gestures.wheel(event))}
      on.keydown={camera.press(event)}
    >
      <div
        class="sheet"
        style.transform="translate({camera.place.x}px, {camera.place.y}px) scale({camera.place.scale})"
      >
        <Picture/>
      </div>
    </div>
    <Buttons
      can_zoom_in={camera.can_zoom_in}
      can_zoom_out={camera.can_zoom_out}
      on.zoom={camera.zoom(value.sqrt())}
    />
  </div>
}
