// Where the picture sits in its frame.
import page { Rect }
import extra/gestures { Placement }

pub const largest_scale = 2.0
const smallest_readable_scale = 0.72

pub data Extent { width: F64, height: F64 }
pub data Viewport { frame: Extent, picture: Extent }

// The scale at which all of the picture shows.
pub fn Viewport.smallest_scale(self) -> F64 {
  min(1.0, min(@frame.width / @picture.width, @frame.height / @picture.height))
}

// Shows the picture's top, and all its width if that leaves it readable.
pub fn Viewport.opening(self) -> Placement {
  Placement { scale: (@frame.width / @picture.width).clamp(smallest_readable_scale, 1.0) }
}

// The nearest placement in which the picture isn't lost.
pub fn Viewport.confine(self, place: Placement) -> Placement {
  scale = place.scale.clamp(@smallest_scale(), largest_scale)
  Placement {
    x: confine_offset(place.x, @frame.width - @picture.width * scale),
    y: confine_offset(place.y, @frame.height - @picture.height * scale),
    scale,
  }
}

fn confine_offset(offset: F64, spare: F64) -> F64 { offset.clamp(min(spare, 0.0), max(spare, 0.0)) }

// Moves the picture as little as will bring a part of it into the frame.
pub fn Viewport.showing(self, place: Placement, part: Rect) -> Placement {
  scale = place.scale
  Placement {
    x: max(-part.x * scale, min(place.x, @frame.width - (part.x + part.width) * scale)),
    y: max(-part.y * scale, min(place.y, @frame.height - (part.y + part.height) * scale)),
    scale,
  }
}
