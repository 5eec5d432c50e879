import ../levels/plans { plans }

// These signs are part of the backdrop, so the lace would go over them. Their words are under 40
// pixels wide and 12 high. A tag reaches 8.5 pixels from the lace, which sways 5 and droops 16.
test "no lace or tag in any tunnel can reach the words DEN or EXIT" {
  check_words_are_clear(Level(plans[each(0..plans.size)]))
}

pub fn check_words_are_clear(level: Level) {
  signs = level.tunnels.flat_map(tunnel => {
    offsets: List<Vector> = match tunnel.ending {
      :den => [xy(0.0, -52.0)]
      :exit => [xy(58.0, -42.0), xy(-66.0, -42.0)]
      else => []
    }

    offsets.map(offset => level.curves[tunnel.id].end() + offset)
  })

  for sign in signs {
    for point in level.curves.flat_map(curve => curve.points) {
      off = sign - point
      expect not (off.x.abs() < 20.0 + 13.5 and -14.5 < off.y < 6.0 + 24.5)
    }
  }
}
