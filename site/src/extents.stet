// How far things reach from the middle of the migration, in meters along its course and across it.
// Each of these holds the one before.
//
//     sky_reach              205 by 125  Lines begin in this oval, and drift back toward it.
//     free_range             300 by 200  A line that goes beyond it turns back, whatever the wind.
//     bounds                 380 by 280  No bird goes beyond these.
//     wind.grid_reach        420 by 320  The widest stroke across any bird fits in the wind's grid.
//     Ibis.is_within_proofs  9 km        The proofs about wakes hold this far, which is ample.
//
// The claims on the bounds have their own copy of the figures, in `Ibis.is_in_bounds`.
import shading { Vec2, vec2 }

pub const sky_reach: Vec2 = vec2(205, 125)
pub const free_range: Vec2 = vec2(300, 200)

// A line that lengthens at the edge of the free range needs the room between that and these.
pub const bounds: Vec2 = vec2(380, 280)

// A stroke of the viewer's raises a wind at most this far to each side of itself.
pub const widest_brush: F32 = 36
