// The burrows, in the order that they're played.
import ./level { Passage, Plan }

pub const plans: List<Plan> = [front_porch]

const front_porch = Plan {
  name: "The Front Porch",
  hint: "Have the lace tight as the marmot reaches each fork, and it bolts straight on.",
  par_seconds: 30,
  ground: [(0, 165), (170, 170), (520, 150), (800, 175), (1110, 165), (1280, 150)],
  passages: [
    Passage { through: [(170, 170), (195, 265), (280, 350), (410, 385), (540, 375)], rocks: [55] },
    Passage { through: [(540, 375), (630, 362), (730, 372), (830, 360)] },
    Passage { through: [(540, 375), (580, 435), (615, 505), (700, 545)], ending: :dead_end },
    Passage {
      through: [(830, 360), (920, 338), (1020, 295), (1085, 230), (1110, 165)],
      ending: :exit,
    },
    Passage {
      through: [(830, 360), (875, 420), (935, 500), (1030, 540), (1120, 535)],
      ending: :den,
    },
  ],
}
