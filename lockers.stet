// Picks the compartment for a box.

must not panic

// The sides of a box or of a compartment's inside, in whole millimeters.
pub data Dimensions { length: u32, width: u32, height: u32 }

// Whether the box goes in as it's turned now, with the clearance left on each of its six faces.
spec fn goes_in(length: Int, width: Int, height: Int, inside: Dimensions, clearance: Int) -> Bool {
  clearance + length + clearance <= inside.length
    and clearance + width + clearance <= inside.width
    and clearance + height + clearance <= inside.height
}

// Whether the box goes in when it's turned in one of the six square ways.
pub spec fn holds(inside: Dimensions, box: Dimensions, clearance: Int) -> Bool {
  goes_in(box.length, box.width, box.height, inside, clearance)
    or goes_in(box.length, box.height, box.width, inside, clearance)
    or goes_in(box.width, box.length, box.height, inside, clearance)
    or goes_in(box.width, box.height, box.length, inside, clearance)
    or goes_in(box.height, box.length, box.width, inside, clearance)
    or goes_in(box.height, box.width, box.length, inside, clearance)
}

spec fn space_in(inside: Dimensions) -> Int { inside.length * inside.width * inside.height }

// Whether `choice` is the first of the smallest compartments that hold the box, or is none because
// none does.
pub spec fn is_best_choice(
  choice: Int?,
  box: Dimensions,
  compartments: [Dimensions],
  clearance: Int,
) -> Bool {
  chosen = choice else return every inside in compartments { not holds(inside, box, clearance) }
  0 <= chosen < compartments.size
    and holds(compartments[chosen], box, clearance)
    and every other in 0..compartments.size {
      if holds(compartments[other], box, clearance) {
        space_in(compartments[chosen]) < space_in(compartments[other])
          or (space_in(compartments[chosen]) == space_in(compartments[other]) and chosen <= other)
      }
    }
}

// Returns the position of the compartment with the least volume that holds the box squarely, with
// `clearance` millimeters on every side, or none if none does. Of equals, it returns the first.
export fn choose_compartment(box: Dimensions, compartments: [Dimensions], clearance: u32) -> Int? {
  claim is_best_choice(result, box, compartments, clearance)

  // The harm: a driver arrives with a parcel that is too long for the door to close.
  claim if result is some(chosen) {
    inside = compartments[chosen]
    max(box.length, max(box.width, box.height)) + 2 * clearance
      <= max(inside.length, max(inside.width, inside.height))
  }

  var best: Int? = none
  for at, inside in compartments {
    if not inside.takes(box, clearance) { continue }
    if best is some(chosen) and compartments[chosen].volume() <= inside.volume() { continue }
    best = at
  }

  best
}

// If a box goes in at all, it does with its shortest side along the compartment's shortest, and its
// longest along the longest.
fn Dimensions.takes(self, box: Dimensions, clearance: u32) -> Bool {
  claim result == holds(self, box, clearance)

  room = @shortest_first()
  sides = box.shortest_first()
  gaps = 2 * Int(clearance)
  sides.0 + gaps <= room.0 and sides.1 + gaps <= room.1 and sides.2 + gaps <= room.2
}

fn Dimensions.shortest_first(self) -> (Int, Int, Int) {
  shortest: Int = min(@length, min(@width, @height))
  longest: Int = max(@length, max(@width, @height))
  (shortest, Int(@length) + @width + @height - shortest - longest, longest)
}

fn Dimensions.volume(self) -> i128 { i128(@length) * @width * @height }
