// The burrows, in the order that they're played.
import ../rules/score { Goals }
import ./level { Passage, Plan }

pub const plans: List<Plan> = [
  front_porch,
  short_of_breath,
  three_ways,
  sump,
  flint_gallery,
  roundabout,
  old_warren,
]

pub const front_porch = Plan {
  name: "The Front Porch",
  hint: "A marmot has your boot, and you have the lace. Hold to reel, and let go for slack. Have the lace tight at each fork to send the thief straight on to the exit, but don't snap it.",
  goals: Goals { seconds: 20, lace: 92 },
  ground: [(0, 165), (170, 170), (520, 150), (800, 175), (1110, 165), (1280, 150)],
  passages: [
    Passage { through: [(170, 170), (195, 265), (280, 350), (410, 385), (540, 375)], rocks: [55] },
    Passage { through: [(540, 375), (630, 362), (730, 372), (830, 360)] },
    Passage { through: [(540, 375), (580, 435), (615, 505), (700, 545)], ending: :dead_end },
    Passage {
      through: [(830, 360), (920, 338), (1020, 295), (1085, 230), (1110, 165)],
      ending: :exit,
    },
    Passage {
      through: [(830, 360), (875, 420), (935, 500), (1030, 540), (1120, 535)],
      ending: :den,
    },
  ],
  scenery: 15,
}

pub const short_of_breath = Plan {
  name: "Short of Breath",
  hint: "Only a winded marmot climbs. Pump the reel while it sprints to tire it, then give it slack at the fork.",
  goals: Goals { seconds: 35, lace: 65 },
  ground: [(0, 150), (160, 160), (450, 180), (760, 150), (1000, 160), (1280, 180)],
  passages: [
    Passage {
      through: [(160, 160), (175, 260), (245, 370), (380, 430), (520, 400), (650, 410), (770, 435)],
      rocks: [30, 70],
    },
    Passage {
      through: [(770, 435), (825, 380), (865, 300), (955, 250), (1000, 160)],
      ending: :exit,
    },
    Passage {
      through: [(770, 435), (860, 468), (970, 535), (1075, 550), (1160, 510)],
      ending: :den,
    },
  ],
  scenery: 15,
}

pub const three_ways = Plan {
  name: "Three Ways",
  hint: "Tight goes straight on. Slack goes down if it's fresh, and up if it's winded. You'll need two of the three.",
  goals: Goals { seconds: 35, lace: 70 },
  ground: [(0, 185), (150, 175), (420, 150), (760, 160), (1050, 145), (1280, 170)],
  passages: [
    Passage { through: [(150, 175), (175, 275), (260, 355), (380, 372), (480, 370)], rocks: [50] },
    Passage { through: [(480, 370), (525, 312), (590, 270), (680, 262)], ending: :dead_end },
    Passage { through: [(480, 370), (570, 374), (670, 402), (770, 400), (860, 392)], rocks: [50] },
    Passage { through: [(480, 370), (518, 435), (520, 510), (440, 560), (330, 550)], ending: :den },
    Passage {
      through: [(860, 392), (903, 330), (940, 265), (1020, 220), (1050, 145)],
      ending: :exit,
    },
    Passage { through: [(860, 392), (950, 388), (1050, 398), (1160, 372)], ending: :dead_end },
    Passage { through: [(860, 392), (898, 457), (960, 530), (1090, 562)], ending: :den },
  ],
  scenery: 10,
}

pub const sump = Plan {
  name: "The Sump",
  hint: "The way out is straight on, then down, then up. Only a fresh marmot dives, so don't tire it too soon.",
  goals: Goals { seconds: 45, lace: 60 },
  ground: [(0, 140), (140, 150), (400, 140), (700, 160), (940, 140), (1160, 155), (1280, 145)],
  passages: [
    Passage { through: [(140, 150), (165, 235), (255, 288), (390, 295)], rocks: [65] },
    Passage { through: [(390, 295), (470, 295), (555, 275), (640, 285)], rocks: [50] },
    Passage { through: [(390, 295), (422, 355), (400, 435), (310, 490), (190, 490)], ending: :den },
    Passage { through: [(640, 285), (725, 298), (815, 272), (910, 280)], ending: :dead_end },
    Passage {
      through: [(640, 285), (668, 352), (620, 440), (610, 520), (690, 570), (810, 560), (920, 530)],
      rocks: [30, 70],
    },
    Passage {
      through: [(920, 530), (953, 465), (1020, 400), (1085, 315), (1120, 225), (1160, 155)],
      ending: :exit,
    },
    Passage { through: [(920, 530), (1005, 515), (1085, 535), (1180, 555)], ending: :den },
  ],
  scenery: 8,
}

pub const flint_gallery = Plan {
  name: "Flint Gallery",
  hint: "Every rock behind the marmot saws at a stretch of its own. Tire it early, and spread the wear.",
  goals: Goals { seconds: 45, lace: 55 },
  ground: [(0, 170), (140, 160), (380, 175), (680, 140), (920, 130), (1200, 170), (1280, 175)],
  passages: [
    Passage {
      through: [(140, 160), (160, 265), (220, 380), (320, 440), (420, 440)],
      rocks: [62, 86],
    },
    Passage {
      through: [(420, 440), (505, 432), (590, 405), (680, 425), (760, 470)],
      rocks: [22, 45, 70],
    },
    Passage { through: [(420, 440), (450, 505), (520, 565), (620, 570), (690, 510), (760, 470)] },
    Passage { through: [(760, 470), (820, 475), (880, 485)], rocks: [45] },
    Passage { through: [(880, 485), (915, 425), (925, 355), (1000, 315)], rocks: [55] },
    Passage { through: [(880, 485), (965, 510), (1060, 555), (1170, 550)], ending: :den },
    Passage { through: [(1000, 315), (1080, 300), (1165, 260), (1200, 170)], ending: :exit },
    Passage { through: [(1000, 315), (995, 255), (935, 222), (830, 240)], ending: :dead_end },
    Passage { through: [(1000, 315), (1050, 365), (1110, 410), (1190, 415)], ending: :dead_end },
  ],
  scenery: 13,
}

pub const roundabout = Plan {
  name: "The Roundabout",
  hint: "A fresh marmot goes round and round, and you have just 24 stretches of lace.",
  goals: Goals { seconds: 40, lace: 65 },
  ground: [(0, 160), (140, 165), (420, 145), (700, 150), (950, 135), (1170, 160), (1280, 170)],
  passages: [
    Passage { through: [(140, 165), (165, 260), (250, 320), (360, 305), (450, 280)], rocks: [62] },
    Passage { through: [(450, 280), (550, 262), (660, 275), (760, 320)], rocks: [50] },
    Passage {
      through: [
        (760, 320), (768, 400), (720, 495), (590, 545), (450, 510), (385, 420), (395, 335),
        (450, 280),
      ],
      rocks: [30, 60],
    },
    Passage {
      through: [(760, 320), (830, 360), (890, 440), (960, 525), (1080, 555)],
      ending: :den,
    },
    Passage { through: [(760, 320), (835, 290), (920, 295), (1010, 300)], rocks: [55] },
    Passage { through: [(1010, 300), (1085, 290), (1145, 245), (1170, 160)], ending: :exit },
    Passage { through: [(1010, 300), (1045, 360), (1100, 410), (1190, 420)], ending: :dead_end },
  ],
  scenery: 14,
}

pub const old_warren = Plan {
  name: "The Old Warren",
  hint: "Forty generations of marmots dug this one. Plan your route before you take hold.",
  goals: Goals { seconds: 40, lace: 50 },
  ground: [(0, 135), (130, 145), (400, 130), (700, 120), (950, 125), (1200, 165), (1280, 185)],
  passages: [
    Passage { through: [(130, 145), (148, 228), (220, 288), (340, 298)], rocks: [68] },
    Passage { through: [(340, 298), (420, 296), (495, 262), (590, 262)], rocks: [30, 70] },
    Passage {
      through: [(340, 298), (362, 362), (300, 430), (250, 510), (320, 570), (440, 570), (540, 530)],
      rocks: [25, 55, 85],
    },
    Passage { through: [(590, 262), (665, 262), (730, 232), (800, 228)], ending: :dead_end },
    Passage { through: [(590, 262), (615, 325), (680, 378), (770, 395)], rocks: [55] },
    Passage { through: [(540, 530), (565, 468), (660, 432), (770, 395)], rocks: [50] },
    Passage { through: [(540, 530), (620, 518), (700, 550), (800, 565)], ending: :den },
    Passage { through: [(770, 395), (840, 398), (910, 415)], rocks: [45] },
    Passage { through: [(910, 415), (945, 358), (965, 305), (1040, 280)], rocks: [50] },
    Passage { through: [(910, 415), (990, 438), (1075, 425), (1170, 440)], ending: :dead_end },
    Passage { through: [(910, 415), (928, 485), (995, 555), (1130, 572)], ending: :den },
    Passage { through: [(1040, 280), (1115, 272), (1180, 240), (1200, 165)], ending: :exit },
    Passage { through: [(1040, 280), (1032, 228), (985, 205), (915, 215)], ending: :dead_end },
  ],
  scenery: 14,
}
