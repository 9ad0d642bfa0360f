// The part of the diagram that's on the screen.
import page { Rect }
import extra/gestures { Motion, Placement }
import ../desk
import ../rules/case { Spot }
import ./geometry
import ./viewport { Extent, Viewport, largest_scale }

var frame = Extent { width: 1000.0, height: 700.0 }

// This is none until the picture is moved, so that it goes on fitting the frame.
var chosen: Placement? = none

live bounds = Viewport {
  frame: @frame,
  picture: Extent {
    width: F64(geometry.width(desk.grid)),
    height: F64(geometry.height(desk.grid)),
  },
}

pub live place = @bounds.confine(@chosen else @bounds.opening())
pub live can_zoom_in = @place.scale < largest_scale
pub live can_zoom_out = @place.scale > @bounds.smallest_scale()

// A hidden frame has no size, and then the last one is kept.
pub fn resize(rect: Rect) {
  if rect.width > 0.0 and rect.height > 0.0 {
    @frame = Extent { width: rect.width, height: rect.height }
  }
}

pub fn reset() { @chosen = none }

pub fn follow(motion: Motion) {
  var moved = @place
  moved.follow(motion, min_scale: @bounds.smallest_scale(), max_scale: largest_scale)
  @chosen = moved
}

pub fn zoom(scale: F64) {
  follow(Motion { x: @frame.width / 2.0, y: @frame.height / 2.0, scale })
}

pub fn press(event: KeyEvent) {
  motion = gestures.key(event, @frame.width, @frame.height) else return
  event.prevent_default()
  follow(motion)
}

// Brings boxes into view. If they don't all fit, the last ones win.
pub fn show(spots: [Spot]) {
  for spot in spots {
    around = geometry.surroundings(desk.grid.cell(spot), geometry.box_height(desk.grid))
    @chosen = @bounds.showing(@place, around)
  }
}
