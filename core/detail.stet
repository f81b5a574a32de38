// Decides which points an outline gets, for the pen to draw.
//
// An edge starts with the points that its view's segments call for. A drag can bend it sharply, so
// it may add some. A zoom then moves all of those, and may add more.

import ./curves { Check, Tracer }
import ./rim { Spacing }
import ./rounding
import ./shape { Geometry }
import ./view { View, default_segments }

pub data Detail {
  // Each edge starts as this many lines.
  segments: Int,
  // Whether an edge ends on the next one's first point. Its own last point is the same place, but
  // is rounded differently.
  shares_corners: Bool = false,
  // A place that's this near a sphere's far point counts as the far point.
  far_point_margin: F64? = none,
  // These add points to an edge, before it goes through the zoom's lens and after.
  before_lens: Tracer? = none,
  after_lens: Tracer? = none,
  // A corner at the far point opens out into this many lines along the rim.
  far_corner_segments: Int,
  far_cell_rim: Spacing = :even,
}

pub fn Detail.new(geometry: Geometry, view: View) -> Detail {
  // A coarse view keeps its plain polygons wherever it can. Where it can't, it's drawn as finely as
  // the default.
  is_coarse = view.segments < default_segments
  fineness = max(view.segments, default_segments)
  allowed = default_slack * F64(default_segments) / F64(fineness)

  var detail = Detail { segments: view.segments, far_corner_segments: view.segments }
  if view.is_dragged() {
    detail.shares_corners = true
    detail.before_lens =
      drag_check(geometry, is_coarse).map(check => Tracer { geometry, zoom: 1.0, allowed, check })

    // Without a drag, the far point is just a corner or a cell's middle. Now it can be anywhere.
    if geometry == :spherical {
      detail.far_point_margin = rounding.far_point_margin
      detail.far_corner_segments = fineness
      detail.far_cell_rim = :following(default_rim_step * F64(default_segments) / F64(fineness))
    }
  } else if view.zoom > 1.0 {
    // Zooming in pushes the far cell's edges out toward its rim.
    detail.far_cell_rim = :even_and_clear
  }

  if view.zoom != 1.0 and not is_coarse {
    detail.after_lens = Tracer { geometry, zoom: view.zoom, allowed, check: :all_along }
  }

  detail
}

// How far a line may stray from its curve with the default segments. That has to be under 0.02, so
// that a click agrees with what's drawn.
const default_slack = 0.019

// The largest angle between the rim's points with the default segments. A line that spans it cuts
// 0.008 off the rim, which is well within the slack.
const default_rim_step = 0.25

// How a dragged view's lines are checked, if they are. The plane's cells are small, and are hardly
// bent. On the far half of a sphere, even a coarse view needs points, since one of its lines could
// cut across the whole picture.
table drag_check(geometry: Geometry, is_coarse: Bool) -> Check? {
  :flat       | _     => none
  :hyperbolic | false => :top_of_arc
  :hyperbolic | true  => none
  :spherical  | false => :twice_halfway
  :spherical  | true  => :twice_halfway_on_far_half
}
