// Says which part of a tiling is shown on the disk, and how.

import math { tau }
import ./mesh { Cell, origin }
import ./placement { Placement }
import ./rounding
import ./space { Point, Space, length, rotation, zero }

pub const default_segments = 8

pub data View {
  center: Cell = origin,
  // Turns the picture about the middle of the disk, in radians. With no offset, it's the direction
  // of the middle of the center's edge 0.
  rotation: F64 = 0.0,
  // Edges are curved, so each is drawn as this many straight lines. A dragged or zoomed view adds
  // more where it needs them.
  segments: Int = default_segments,
  // The place that's under the middle of the disk, in stereographic coordinates with the center's
  // middle at 0 and its edge 0 to the right. A drag puts it inside the center, but one that's set
  // by hand, or kept from another shape, can be outside.
  offset: Point = zero,
  // How many times as large the very middle of the picture looks. The rim stays where it is.
  zoom: F64 = 1.0,
} where rotation.is_finite() and segments >= 1 and length(offset) < 1.0 and 0.25 <= zoom <= 10.0

// A huge angle would swallow the small ones that are added to it.
internal fn View.angle(self) -> F64 { @rotation.floor_mod(tau) }

internal fn View.is_dragged(self) -> Bool { @offset != zero }

// Returns where the view has its center.
internal fn View.placement(self, space: Space) -> Placement {
  frame = if @is_dragged() { space.frame(@offset, @angle()) } else { rotation(@angle()) }
  Placement { cell: @center, frame }
}

// Returns this view with a new center and frame. It's none if rounding has left that frame with no
// place under the middle of the disk.
internal fn View.moved_to(self, center: Placement) -> View? {
  claim never panics

  var offset = center.frame.offset()
  if length(offset) < rounding.least_offset { offset = zero }
  rotation = center.frame.angle()
  if not (length(offset) < 1.0 and rotation.is_finite()) { return none }
  View { ..self, center: center.cell, rotation, offset }
}
