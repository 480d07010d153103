// The bridges to build, roughly from the easiest to the hardest.
import ./design { Design }
import ./drafting { Tier, flat, plan_for, pointed, round }
import ./plan { Weight }
import ./works { Works }

// `slug` names a level in its address and in saved scores. `par` is the fewest moves that finish
// it.
pub data Level {
  key slug: Text,
  title: Text,
  advice: Text,
  tiers: List<Tier>,
  frames: Size,
  stones: List<Weight> = [],
  par: Int,
}

pub fn Level.start(self) -> Works {
  Works(plan_for(@tiers) else panic("a level's tiers don't fit together"), @frames, @stones)
}

pub fn Level.design(self) -> Design {
  Design(@tiers, @frames, @stones, @title) catch _ { panic("a level is beyond a design's limits") }
}

pub const levels: List<Level> = [
  Level {
    slug: "mill-race",
    title: "The Mill Race",
    advice: "Carry the frame from the yard to a dotted bay. When the keystone has dropped, knock the frame out and use it again.",
    tiers: [Tier { piers: [12, 8, 12], bays: [round(1), round(1)] }],
    frames: 1,
    par: 3,
  },
  Level {
    slug: "thin-ankles",
    title: "Thin Ankles",
    advice: "A pier resists a thrust of half its load. Two of these are too light, so weigh each one down before you free its arch.",
    tiers: [Tier { piers: [12, 2, 8, 2], bays: [round(1), round(1), round(1)] }],
    frames: 1,
    stones: [4],
    par: 6,
  },
  Level {
    slug: "three-shapes",
    title: "Three Shapes",
    advice: "Flat arches push hardest, and pointed ones least. With no stones, only a free neighbor can push back.",
    tiers: [
      Tier {
        piers: [14, 6, 2, 2, 6, 14],
        bays: [flat(1), round(1), pointed(1), round(1), flat(1)],
      },
    ],
    frames: 1,
    par: 6,
  },
  Level {
    slug: "slow-mortar",
    title: "Slow Mortar",
    advice: "A wide arch's keystone takes one more move to drop. Find something useful to do meanwhile.",
    tiers: [Tier { piers: [16, 6, 16, 10], bays: [round(2), round(2), round(2)] }],
    frames: 2,
    stones: [6],
    par: 7,
  },
  Level {
    slug: "upstairs",
    title: "Upstairs",
    advice: "An upper frame stands on the arch below and makes it push harder. An upper pier hands down both its load and its thrust.",
    tiers: [
      Tier { piers: [30, 6, 4, 22], bays: [round(1), round(1), round(1)] },
      Tier { piers: [6, 4, 10, 2], bays: [round(1), round(1), round(1)] },
    ],
    frames: 1,
    stones: [4],
    par: 9,
  },
  Level {
    slug: "on-the-crown",
    title: "On the Crown",
    advice: "A pier on the crown of an arch sends its thrust through that arch, to the pier on the side that it leans toward.",
    tiers: [
      Tier { piers: [30, 12, 28], bays: [round(2), round(2)] },
      Tier { piers: [2, 12, 6, 4, 6], bays: [round(1), round(1), round(1), round(1)] },
    ],
    frames: 2,
    stones: [6],
    par: 10,
  },
  Level {
    slug: "long-reach",
    title: "The Long Reach",
    advice: "The widest keystones take two moves to drop, and a flat arch this wide pushes very hard.",
    tiers: [Tier { piers: [22, 36, 28, 44], bays: [flat(3), flat(3), flat(3)] }],
    frames: 2,
    stones: [6, 8],
    par: 8,
  },
  Level {
    slug: "toll-house",
    title: "The Toll House",
    advice: "The great arch has to carry all that you build on it, so mind how much stands there at once.",
    tiers: [
      Tier { piers: [30, 40, 48, 42], bays: [flat(1), flat(3), flat(1)] },
      Tier { first_column: 1, piers: [12, 12, 8, 14], bays: [round(1), round(1), round(1)] },
    ],
    frames: 2,
    stones: [2, 8],
    par: 11,
  },
  Level {
    slug: "abbots-walk",
    title: "The Abbot's Walk",
    advice: "A pier can carry more than one stone.",
    tiers: [
      Tier { piers: [2, 10, 26, 4, 12], bays: [round(1), pointed(2), pointed(2), round(1)] },
      Tier { first_column: 1, piers: [16, 4, 18], bays: [round(2), round(2)] },
    ],
    frames: 2,
    stones: [2, 6],
    par: 11,
  },
  Level {
    slug: "market-bridge",
    title: "The Market Bridge",
    advice: "Some stones have to stay for good. Work out where, and what they can do on the way.",
    tiers: [
      Tier { piers: [36, 8, 36, 40], bays: [flat(2), flat(2), flat(2)] },
      Tier {
        first_column: 1,
        piers: [2, 4, 8, 2, 12],
        bays: [pointed(1), round(1), round(1), pointed(1)],
      },
    ],
    frames: 2,
    stones: [6, 10],
    par: 13,
  },
  Level {
    slug: "belfry",
    title: "The Belfry",
    advice: "You needn't finish one tier before you start the next. The weight upstairs may be just what a pier needs.",
    tiers: [
      Tier { piers: [30, 2, 4, 24, 2, 16], bays: [flat(1), round(1), round(1), round(1), flat(1)] },
      Tier { first_column: 1, piers: [2, 16, 2, 6], bays: [round(1), flat(1), round(1)] },
      Tier { first_column: 2, piers: [12, 2], bays: [pointed(1)] },
    ],
    frames: 2,
    stones: [2, 6],
    par: 14,
  },
  Level {
    slug: "great-aqueduct",
    title: "The Great Aqueduct",
    advice: "Twelve arches, two frames and two stones. The city is waiting for its water.",
    tiers: [
      Tier { piers: [26, 14, 20, 8], bays: [round(2), round(2), round(2)] },
      Tier { piers: [16, 4, 10, 16], bays: [round(2), round(2), round(2)] },
      Tier { piers: [10, 2, 10, 2, 12, 6, 2], bays: List.filled(6, round(1)) },
    ],
    frames: 2,
    stones: [6, 10],
    par: 20,
  },
]
