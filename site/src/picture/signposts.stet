// What the signs at the next fork say, and where each of them hangs.
import ../geometry/vector { Vector, xy }
import ../levels/level { Level }
import ../rules/burrow { Tunnel, point }
import ../rules/chase { Chase }
import ../rules/fork { Urge, choose, way_for }
import ../rules/outlook { last_without_choice }

const sign_distance = 112.0

pub data Sign { urge: Urge, words: Text, way: Tunnel, center: Vector, is_lit: Bool }

table cause_of(urge: Urge) -> Str {
  :bolt  => "tight"
  :dive  => "slack, fresh"
  :climb => "slack, winded"
}

pub fn signs_ahead(level: Level, chase: Chase) -> List<Sign> {
  // No sign lies. Whenever its words are true at the fork, the marmot takes its way.
  spec fork = last_without_choice(chase)
  claim every sign in result {
    every tension: Int {
      every strength: Int {
        if is_true(sign.words, tension, strength) {
          choose(chase.burrow, fork, tension, strength) == some(sign.way)
        }
      }
    }
  }

  // A sign is lit just while its words are true, and one is lit if there's any way on.
  claim every sign in result {
    sign.is_lit == is_true(sign.words, chase.tension, chase.marmot.strength)
  }

  claim if any way in chase.burrow { way.from == fork.to } {
    any sign in result { sign.is_lit }
  }

  came_by = last_without_choice(chase)
  Urge.all.filter_map(urge => {
    way = try way_for(urge, chase.burrow, came_by)
    sharers = Urge.all.filter(other => way_for(other, chase.burrow, came_by) == some(way))
    center = hang(level, way, sharers.count(other => Int(other) < Int(urge)), sharers.size)
    Sign { urge, words: cause_of(urge), way, center, is_lit: urge == chase.urge() }
  })
}

// What a player takes a sign's words to mean, from the help and the gauges.
spec fn is_true(words: Str, tension: Int, strength: Int) -> Bool {
  (words == "tight" and tension >= 30 * point)
    or (words == "slack, fresh" and tension < 30 * point and strength >= 40 * point)
    or (words == "slack, winded" and tension < 30 * point and strength < 40 * point)
}

// Signs that share a way are stacked in rows. They hang from the roof of a level tunnel, where they
// won't hide a rock.
fn hang(level: Level, way: Tunnel, row: Int, rows: Int) -> Vector {
  curve = level.curves[way.id]
  lift = 12.0 * F64(rows) * curve.heading(sign_distance - 10.0, sign_distance + 10.0).x.powi(2)
  curve.at(sign_distance) + xy(0.0, 23.0 * (F64(row) - F64(rows - 1) / 2.0) - lift)
}
