import ./rules/samples { trident }

// The cues of a whole chase, without any that's the same as the one before.
fn heard(is_reeling: Bool) -> List<Cue> {
  var chase = Chase(trident()), cues = List<Cue>()
  while chase.outcome is none {
    before = copy chase
    chase.tick(is_reeling)
    for cue in cues_between(before, chase) {
      if cues.last() != cue { cues.push(cue) }
    }
  }

  cues
}

test "a slack reel is silent, and the marmot whistles before it sets off again" {
  expect heard(false) == [:turn, :whistle, :lament]
}

test "a lace creaks before it snaps" {
  cues = heard(true)
  expect cues[0] == :ratchet and cues.has(:creak) and cues.last() == Cue.snap
}
