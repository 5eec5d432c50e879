// The shape of a burrow, as the rules see it.
//
// The rules use whole numbers throughout. Lengths are in hundredths of a pixel, forces are in
// hundredths of a point, and a tick is a hundredth of a second. So a rate of 80 for each tick is
// also 80 pixels, or 80 points, for each second.

pub const ticks_per_second = 100
pub const pixel = 100
pub const point = 100

// Tunnels meet where their ends share a spot.
pub data Spot { x: Int, y: Int }

// A direction, as a vector whose length is 1000.
pub data Direction { right: Int, down: Int }

// What the marmot finds at the far end of a tunnel.
pub type Ending = junction | dead_end | den | exit

// The marmot only runs a tunnel one way, though it can be hauled back along it.
pub data Tunnel {
  id: Int,
  from: Spot,
  to: Spot,
  length: Size,
  // How far along the tunnel each rock is.
  rocks: List<Size>,
  leaving: Direction,
  arriving: Direction,
  ending: Ending,
}

// The tunnels that carry on from the end of this one.
pub fn Tunnel.ways_on(self, burrow: [Tunnel]) -> List<Tunnel> {
  burrow.filter(way => way.from == @to)
}
