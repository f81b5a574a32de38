// Every limit that keeps rounding from showing in a picture, and the reason for its size.
//
// One operation on a number near 1 is off by about 1e-16, and a point that's been through a few
// frames by about 1e-15. No limit has to be just the size that it is, but changing one changes some
// answers. The two repairs for a frame that's rounded onto or over the rim are in placement.stet.

// A drag that ends this near its center's middle clears the offset. A view with no offset is drawn
// more plainly, and dragging back has to restore that too. This allows for a long drag to magnify
// rounding 100,000 times, and a jump so small still can't be seen.
pub const least_offset = 1e-10

// An edge this far outside a fill's circle counts as touching it. That's a thousand times the
// rounding, so an edge that just touches is in, whichever way it's rounded.
pub const fill_margin = 1e-12

// A frame whose offset is this near 1 counts as on the rim. That's some fifty of the gaps between
// numbers there, so once it's moved in by twice this, the next step can't round it back.
pub const rim_margin = 1e-14

// A walk is left alone until it has seen this many cells. Rounding usually takes a frame off the
// rim again in a few steps, and this is several times that, so only a walk that's stuck is nudged.
// It's still few enough cells to cost nothing.
pub const cells_before_nudge = 64

// A point whose denominator is under this fraction of its numerator is a sphere's far point. A true
// zero comes out about a thousand times smaller.
pub const far_point_ratio = 1e-12

// In a dragged view, a place this many radians from a sphere's far point counts as the far point.
// Its direction is off by about 1e-15 divided by that distance, so much nearer, two cells would
// draw it at different places on the rim. Much further, and a zoom would show what's been cut out.
pub const far_point_margin = 3e-5

// Two directions this near a half turn apart count as opposite, so the edge between them goes
// through the far point. It has to be well over the 3e-11 that one can be off by at that margin.
pub const half_turn_margin = 1e-8

// Two directions with less than this between them count as the same. This too has to be over 3e-11.
pub const least_turn = 1e-9
