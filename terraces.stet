// Allows for a camera whose depths come in coarse steps. Those make a tipped table a flight of
// terraces, each perfectly flat. A fit tends to follow one terrace, and then the others look like
// boards on the table, or like ground under it.

must only panic explicitly

import vectors { Vec3 }
import ./planes { plane_within }
import ./tabletops { Tabletop }

// The allowance: a step may put a reading off by this share of `noise`. The shares below follow
// from it.
const step_error = 1.0 / 3.0

// A reading has to be just inside the allowance, so that a tie isn't settled by rounding.
const max_terrace_error = 0.9999 * step_error

// Terraces that err in opposite ways are two allowances apart. This reaches from one to the next,
// with a twentieth to spare.
pub const terrace_reach = 1.05 * 2.0 * step_error

// Returns the plane that runs through a flight of terraces, given one of them. Points that are over
// `noise` from that one are something else.
pub fn plane_across_terraces(terrace: Tabletop, points: [Vec3<F64>], noise: F64) -> Tabletop? {
  near = points.filter(point => terrace.height_of(point).abs() <= noise)
  plane_within(max_terrace_error * noise, near, terrace)
}
