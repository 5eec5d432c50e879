import ../levels/angler { moments }
import ../levels/plans { roundabout }
import ../rules/lace { is_out, stretch_count }

test "the lace is shown to part within the stretch that snapped, however little of it is out" {
  for chase in moments(Level(roundabout).tunnels, []) {
    for stretch in 1..=stretch_count {
      if not is_out(stretch, chase.trail.length) { continue }
      parting = break_in(chase, stretch)
      expect 100.0 * F64(stretch - 1) < parting <= 100.0 * F64(stretch)
      expect parting <= F64(chase.trail.length) / 100.0
    }
  }
}
