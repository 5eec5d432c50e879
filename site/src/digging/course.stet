// The winding course of one tunnel. There are no angles here, since plain arithmetic gives the same
// answers in every browser.
import random { Rng }
import ../geometry/vector { Vector, xy }
import ./itinerary { Slope }

// A tunnel runs straight for this far at each end, so that it's plain which way it points.
const lead = 66.0
const waypoint_spacing = 88.0

// A place in a tunnel, and the way that the marmot is going there.
pub data Bearing { place: Vector, heading: Vector }

// A whole number from `low` to `high`.
pub fn roll(edit rng: Rng, low: Int, high: Int) -> F64 { F64(low + rng.below(high - low + 1)) }

// Heads right, within 17 degrees of level.
pub fn level_heading(edit rng: Rng) -> Vector { xy(1.0, roll(edit rng, -30, 30) / 100.0).unit() }

// A way that goes up or down from a bearing to the right turns by about 60 degrees.
pub fn Bearing.branch(self, edit rng: Rng, slope: Slope) -> Bearing {
  sideways = match slope {
    :up => -roll(edit rng, 160, 240)
    :straight => roll(edit rng, -8, 8)
    :down => roll(edit rng, 160, 240)
  }

  Bearing { place: @place, heading: (@heading + clockwise(@heading) * (sideways / 100.0)).unit() }
}

fn clockwise(heading: Vector) -> Vector { xy(-heading.y, heading.x) }

// The waypoints of a tunnel that leaves on one bearing and arrives on another.
pub fn wind(edit rng: Rng, from: Bearing, to: Bearing) -> List<(Int, Int)> {
  (start, end) = (from.place + from.heading * lead, to.place - to.heading * lead)
  span = (end - start).length()
  handles = [
    start,
    start + from.heading * (span * roll(edit rng, 15, 60) / 100.0),
    end - to.heading * (span * roll(edit rng, 15, 60) / 100.0),
    end,
  ]

  steps = (span / waypoint_spacing + 0.6).to_int_clamped(1, 99)
  var waypoints: List<Vector> = [from.place, start]
  for step in 1..steps {
    wobble = clockwise((end - start).unit()) * roll(edit rng, -18, 18)
    waypoints.push(bezier(handles, F64(step) / F64(steps)) + wobble)
  }

  (waypoints + [end, to.place]).map(pair_of)
}

// The waypoints of a tunnel that levels off wherever it ends up. A steep one may curl to the left.
pub fn ramble(edit rng: Rng, from: Bearing, steps: Int) -> List<(Int, Int)> {
  across = if from.heading.y.abs() > 0.6 and rng.below(2) == 0 { -1.0 } else { 1.0 }
  var waypoints: List<Vector> = [from.place], heading = from.heading
  for step in 0..steps {
    waypoints.push(waypoints[step] + heading * roll(edit rng, 60, 80))
    wanted = xy(across * 100.0, roll(edit rng, -35, 35)).unit()
    sideways = clockwise(heading).dot(wanted) * 1.2
    heading = (heading + clockwise(heading) * sideways).unit()
  }

  waypoints.map(pair_of)
}

fn bezier(handles: [Vector], share: F64) -> Vector {
  middle = handles[1].toward(handles[2], share)
  early = handles[0].toward(handles[1], share).toward(middle, share)
  early.toward(middle.toward(handles[2].toward(handles[3], share), share), share)
}

pub fn pair_of(place: Vector) -> (Int, Int) {
  (place.x.round().to_int_clamped(), place.y.round().to_int_clamped())
}
