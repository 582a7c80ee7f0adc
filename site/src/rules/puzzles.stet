// The nine stones, in the order that they're played. Facets are numbered from 0, starting with the
// one between an outline's first two corners.
import ./aim { Aim }
import ./cup { Cup }
import ./geometry { Polygon, Vector }
import ./puzzle { Puzzle }
import ./stone { Part, Stone }

pub const puzzles: List<Puzzle> = [
  prism,
  shard,
  kite,
  brilliant,
  pear,
  feather,
  doublet,
  heart,
  sovereign,
]

const prism = Puzzle {
  id: "prism",
  name: "The Prism",
  lesson: "Glass bends violet most and red least. The fan starts too wide for the cups. Lean the "
    + "flash further over to narrow it: drag the lamp down, or slide Angle left.",
  stone: Stone { material: :glass, outline: Polygon([(0, -175), (155, 105), (-155, 105)]) },
  cups: [
    Cup { color: :red, facet: 0, center: Vector { x: 304.0, y: 23.0 } },
    Cup { color: :violet, facet: 0, center: Vector { x: 291.0, y: 92.0 } },
  ],
  first_aim: Aim { spot: 124, tilt: -96 },
  answer: Aim { spot: 110, tilt: -135 },
}

const shard = Puzzle {
  id: "shard",
  name: "The Shard",
  lesson: "Light that meets a facet at a shallow angle can't get out, so the facet becomes a "
    + "perfect mirror. Bank the flash off one.",
  stone: Stone {
    material: :quartz,
    outline: Polygon([(30, -200), (135, -75), (105, 150), (-150, 135), (-85, -110)]),
  },
  cups: [
    Cup { color: :red, facet: 2, center: Vector { x: 102.0, y: 287.0 } },
    Cup { color: :green, facet: 2, center: Vector { x: 12.0, y: 305.0 } },
    Cup { color: :violet, facet: 2, center: Vector { x: -30.0, y: 304.0 } },
  ],
  first_aim: Aim { spot: 220, tilt: 20 },
  answer: Aim { spot: 231, tilt: -135 },
}

const kite = Puzzle {
  id: "kite",
  name: "The Kite",
  lesson: "Each color has its own limit. Find the angle at which orange just slips out, while "
    + "indigo is turned back. Or work backward: press the orange cup, slide Look at, and flash "
    + "from the leads that it finds until indigo lights too.",
  stone: Stone {
    material: :sapphire,
    outline: Polygon([(0, -170), (145, -60), (0, 200), (-145, -60)]),
  },
  cups: [
    Cup { color: :orange, facet: 2, center: Vector { x: -34.0, y: 303.0 } },
    Cup { color: :indigo, facet: 1, center: Vector { x: 304.0, y: -27.0 } },
  ],
  first_aim: Aim { spot: 175, tilt: -30 },
  answer: Aim { spot: 10, tilt: -35 },
}

const brilliant = Puzzle {
  id: "brilliant",
  name: "The Brilliant",
  lesson: "Diamond traps anything more than about 24° from head-on. Send light in at the top, "
    + "and most of it comes back up.",
  stone: Stone {
    material: :diamond,
    outline: Polygon([(-108, -112), (108, -112), (200, -46), (0, 132), (-200, -46)]),
  },
  cups: [
    Cup { color: :red, facet: 1, center: Vector { x: 44.0, y: -302.0 } },
    Cup { color: :green, facet: 1, center: Vector { x: -1.0, y: -305.0 } },
    Cup { color: :violet, facet: 3, center: Vector { x: -301.0, y: 50.0 } },
  ],
  first_aim: Aim { spot: 38, tilt: -70 },
  answer: Aim { spot: 6, tilt: -1 },
}

const pear = Puzzle {
  id: "pear",
  name: "The Peppered Pear",
  lesson: "Three specks of carbon swallow any light that touches them. Thread the flash between "
    + "them.",
  stone: Stone {
    material: :zircon,
    outline: Polygon([
      (0, -205), (95, -70), (135, 60), (80, 160), (-80, 160), (-135, 60), (-95, -70),
    ]),
    parts: [
      Part {
        filling: :carbon,
        shape: Polygon([(-22, -8), (4, -20), (22, 0), (12, 24), (-14, 20)]),
      },
      Part { filling: :carbon, shape: Polygon([(42, 84), (60, 76), (68, 94), (50, 104)]) },
      Part { filling: :carbon, shape: Polygon([(-42, -84), (-26, -92), (-20, -74), (-36, -66)]) },
    ],
  },
  cups: [
    Cup { color: :orange, facet: 3, center: Vector { x: 171.0, y: 253.0 } },
    Cup { color: :blue, facet: 3, center: Vector { x: 204.0, y: 227.0 } },
    Cup { color: :violet, facet: 0, center: Vector { x: 33.0, y: -303.0 } },
  ],
  first_aim: Aim { spot: 280, tilt: 20 },
  answer: Aim { spot: 42, tilt: 33 },
}

const feather = Puzzle {
  id: "feather",
  name: "The Feather",
  lesson: "A crack is a sliver of air, with facets of its own. It can let the warm colors "
    + "across and reflect the cool ones.",
  stone: Stone {
    material: :quartz,
    outline: Polygon([
      (-120, -125), (120, -125), (175, -70), (175, 70), (120, 125), (-120, 125), (-175, 70),
      (-175, -70),
    ]),
    parts: [
      Part { filling: :clear(:air), shape: Polygon([(-62, 78), (-6, -8), (66, -74), (8, 6)]) },
    ],
  },
  cups: [
    Cup { color: :red, facet: 6, center: Vector { x: -300.0, y: -56.0 } },
    Cup { color: :yellow, facet: 6, center: Vector { x: -303.0, y: 33.0 } },
    Cup { color: :indigo, facet: 4, center: Vector { x: 154.0, y: 263.0 } },
  ],
  first_aim: Aim { spot: 20, tilt: 30 },
  answer: Aim { spot: 106, tilt: -10 },
}

const doublet = Puzzle {
  id: "doublet",
  name: "The Doublet",
  lesson: "A forger has fused a slice of garnet onto plain glass. The seam bends light too, and "
    + "each half has its own limit.",
  stone: Stone {
    material: :glass,
    outline: Polygon([
      (-95, -135), (95, -135), (185, -45), (115, 85), (0, 160), (-115, 85), (-185, -45),
    ]),
    parts: [
      Part {
        filling: :clear(:garnet),
        shape: Polygon([(-95, -135), (95, -135), (185, -45), (-185, -45)]),
      },
    ],
  },
  cups: [
    Cup { color: :red, facet: 2, center: Vector { x: 300.0, y: -55.0 } },
    Cup { color: :yellow, facet: 1, center: Vector { x: 197.0, y: -232.0 } },
    Cup { color: :blue, facet: 1, center: Vector { x: 157.0, y: -262.0 } },
    Cup { color: :violet, facet: 1, center: Vector { x: 110.0, y: -284.0 } },
  ],
  first_aim: Aim { spot: 15, tilt: -40 },
  answer: Aim { spot: 330, tilt: 132 },
}

const heart = Puzzle {
  id: "heart",
  name: "The Hidden Heart",
  lesson: "A diamond is sealed inside this tourmaline. Light gets into it easily, but needs the "
    + "right angle to get out again.",
  stone: Stone {
    material: :tourmaline,
    outline: Polygon([(-45, -185), (45, -185), (185, 55), (140, 132), (-140, 132), (-185, 55)]),
    parts: [
      Part { filling: :clear(:diamond), shape: Polygon([(0, -82), (66, 0), (0, 72), (-66, 0)]) },
    ],
  },
  cups: [
    Cup { color: :red, facet: 1, center: Vector { x: 293.0, y: -85.0 } },
    Cup { color: :yellow, facet: 1, center: Vector { x: 279.0, y: -125.0 } },
    Cup { color: :green, facet: 1, center: Vector { x: 259.0, y: -162.0 } },
    Cup { color: :blue, facet: 5, center: Vector { x: -304.0, y: -33.0 } },
    Cup { color: :violet, facet: 5, center: Vector { x: -305.0, y: 9.0 } },
  ],
  first_aim: Aim { spot: 170, tilt: 30 },
  answer: Aim { spot: 74, tilt: 89 },
}

const sovereign = Puzzle {
  id: "sovereign",
  name: "The Sovereign",
  lesson: "A sapphire tip, a crack, a speck of carbon and seven cups. One flash has to fill "
    + "them all.",
  stone: Stone {
    material: :diamond,
    outline: Polygon([
      (-90, -150), (90, -150), (165, -105), (205, -40), (110, 95), (0, 185), (-110, 95),
      (-205, -40), (-165, -105),
    ]),
    parts: [
      Part { filling: :clear(:sapphire), shape: Polygon([(110, 95), (0, 185), (-110, 95)]) },
      Part { filling: :clear(:air), shape: Polygon([(60, -80), (92, -52), (112, -14), (86, -46)]) },
      Part { filling: :carbon, shape: Polygon([(-98, -40), (-80, -48), (-72, -30), (-90, -20)]) },
    ],
  },
  cups: [
    Cup { color: :red, facet: 4, center: Vector { x: 266.0, y: 149.0 } },
    Cup { color: :orange, facet: 4, center: Vector { x: 285.0, y: 111.0 } },
    Cup { color: :yellow, facet: 4, center: Vector { x: 297.0, y: 71.0 } },
    Cup { color: :green, facet: 4, center: Vector { x: 305.0, y: 8.0 } },
    Cup { color: :blue, facet: 0, center: Vector { x: 37.0, y: -303.0 } },
    Cup { color: :indigo, facet: 5, center: Vector { x: -211.0, y: 220.0 } },
    Cup { color: :violet, facet: 5, center: Vector { x: -163.0, y: 258.0 } },
  ],
  first_aim: Aim { spot: 425, tilt: 0 },
  answer: Aim { spot: 356, tilt: 72 },
}
