// The branches to play, from the easiest to the hardest.
import ./game { Colony }
import ./hex { Cell }
import ./leaf { Leaf }
import ./level { Level }

pub const all: List<Level> = [
  Level {
    name: "First Seam",
    lesson: "The queen needs a closed chamber. Haul the two leaves together, and stitch them.",
    colony: Colony { ants: 6, silk: 1, room: 2 },
    par: 3,
    leaves: [
      Leaf(:young, -1, -1, [:southwest, :southeast, :east]),
      Leaf(:grown, 3, 1, [:northeast, :northwest, :west]),
    ],
  },
  Level {
    name: "Three Walls",
    lesson: "Leaves that touch make a wall, even without silk between them.",
    colony: Colony { ants: 4, silk: 1, room: 4 },
    par: 2,
    leaves: [
      Leaf(:grown, 3, -1, [:southeast, :southwest, :west]),
      Leaf(:grown, -2, 0, [:southeast, :southeast]),
      Leaf(:old, 2, -2, [:west, :west, :southwest]),
    ],
    outskirts: [Cell { q: 3, r: -3 }],
  },
  Level {
    name: "Soft and Stiff",
    lesson: "Each number is a stiffness. The lower one gives way, and goes up by one as it bends.",
    colony: Colony { ants: 4, silk: 2, room: 3 },
    par: 4,
    leaves: [
      Leaf(:grown, -3, 2, [:east, :east, :east]),
      Leaf(:young, -3, -1, [:northeast, :east, :east]),
      Leaf(:old, 3, 0, [:northwest, :northwest]),
    ],
  },
  Level {
    name: "All Together",
    lesson: "Stitched leaves move as one, and their stiffness adds up.",
    colony: Colony { ants: 6, silk: 2, room: 5 },
    par: 5,
    leaves: [
      Leaf(:grown, 2, 1, [:northeast, :northwest, :northwest]),
      Leaf(:grown, -4, 3, [:east, :east, :east]),
      Leaf(:young, 0, -4, [:southwest, :southwest, :southwest]),
    ],
  },
  Level {
    name: "Short of Silk",
    lesson: "In a tie, the leaf that you drag from is the one that moves.",
    colony: Colony { ants: 4, silk: 2, room: 7 },
    par: 4,
    leaves: [
      Leaf(:young, -1, -2, [:east, :east, :east]),
      Leaf(:grown, 4, -1, [:southeast, :southwest]),
      Leaf(:young, 0, 2, [:west, :west]),
      Leaf(:grown, -4, 0, [:southeast, :southeast, :southeast]),
    ],
  },
  Level {
    name: "The Anchor",
    lesson: "Leaves that already touch can be stitched without a haul, to make a stiffer side.",
    colony: Colony { ants: 6, silk: 2, room: 5 },
    par: 3,
    leaves: [
      Leaf(:grown, -1, -2, [:east, :east]),
      Leaf(:grown, 4, -1, [:southeast, :southwest, :southwest]),
      Leaf(:grown, -2, -1, [:southeast, :southeast, :southeast]),
    ],
  },
  Level {
    name: "Room to Spare",
    lesson: "The dots under each number are the notches that its stem can still bend.",
    colony: Colony { ants: 4, silk: 3, room: 8 },
    par: 4,
    leaves: [
      Leaf(:grown, -1, -2, [:northeast, :east, :east]),
      Leaf(:old, 4, -3, [:southeast, :southeast, :southwest]),
      Leaf(:grown, 1, 2, [:west, :west]),
      Leaf(:young, -4, 1, [:east, :southeast]),
    ],
  },
  Level {
    name: "In Passing",
    lesson: "Haul toward one leaf, and stitch to another on the way. The first springs back.",
    colony: Colony { ants: 6, silk: 2, room: 3 },
    par: 4,
    leaves: [
      Leaf(:young, 2, 1, [:southwest, :west]),
      Leaf(:young, -3, 1, [:northwest, :northeast, :northeast]),
      Leaf(:old, 3, -3, [:southeast, :southwest]),
    ],
  },
  Level {
    name: "Windfall",
    lesson: "There is more than one nest here. Look for the one that takes the fewest hauls.",
    colony: Colony { ants: 4, silk: 3, room: 6 },
    par: 5,
    leaves: [
      Leaf(:grown, 0, -4, [:east, :southeast, :southeast]),
      Leaf(:old, 4, -2, [:southwest, :southwest, :southwest]),
      Leaf(:young, 0, 3, [:west, :west]),
      Leaf(:young, -3, -1, [:southwest, :southeast, :southeast]),
    ],
  },
  Level {
    name: "Odd One Out",
    lesson: "Not every leaf has to be part of the nest.",
    colony: Colony { ants: 4, silk: 3, room: 7 },
    par: 5,
    leaves: [
      Leaf(:old, -3, -2, [:southeast, :southeast, :southwest]),
      Leaf(:young, -1, -4, [:east, :east, :east]),
      Leaf(:young, 5, -4, [:southwest, :southwest, :southwest]),
      Leaf(:grown, 2, 3, [:northwest, :northeast, :northeast]),
      Leaf(:young, -4, 3, [:east, :east, :east]),
    ],
    outskirts: [Cell { q: 5, r: -5 }],
  },
  Level {
    name: "Close Quarters",
    lesson: "Five leaves, three seams, and no room to waste.",
    colony: Colony { ants: 4, silk: 3, room: 12 },
    par: 5,
    leaves: [
      Leaf(:grown, 4, 1, [:northwest, :northwest, :northeast]),
      Leaf(:young, 1, 3, [:southwest, :west, :west]),
      Leaf(:young, -5, 4, [:northeast, :northwest, :northwest]),
      Leaf(:young, -3, -1, [:northeast, :east]),
      Leaf(:old, 1, -3, [:east, :southeast, :southeast]),
    ],
    outskirts: [Cell { q: -4, r: 0 }],
  },
  Level {
    name: "Tug of War",
    lesson: "Every seam makes a side stiffer, so the order of the seams decides who moves.",
    colony: Colony { ants: 6, silk: 4, room: 9 },
    par: 5,
    leaves: [
      Leaf(:young, -4, -1, [:southeast, :southeast]),
      Leaf(:grown, -1, -2, [:northeast, :east, :east]),
      Leaf(:grown, 5, -3, [:southwest, :southwest, :southeast]),
      Leaf(:grown, 3, 1, [:southwest, :west]),
      Leaf(:old, -2, 4, [:west, :northwest, :northwest]),
    ],
    outskirts: [Cell { q: 4, r: 0 }, Cell { q: 5, r: -5 }],
  },
  Level {
    name: "Sleight of Leaf",
    lesson: "The leaf at the far end of a chain needn't be the one that you want.",
    colony: Colony { ants: 6, silk: 3, room: 9 },
    par: 6,
    leaves: [
      Leaf(:grown, 2, -4, [:west, :southwest]),
      Leaf(:young, 5, -1, [:northwest, :northwest, :northwest]),
      Leaf(:grown, 0, 3, [:northeast, :northeast]),
      Leaf(:young, -2, 3, [:northwest, :northwest]),
      Leaf(:grown, -3, 1, [:northwest, :northeast]),
    ],
    outskirts: [Cell { q: -1, r: 4 }, Cell { q: -3, r: -1 }],
  },
  Level {
    name: "The Canopy",
    lesson: "The more that you tie together, the less of it can still bend.",
    colony: Colony { ants: 4, silk: 5, room: 14 },
    par: 7,
    leaves: [
      Leaf(:grown, 6, -3, [:west, :northwest]),
      Leaf(:grown, 4, 1, [:west, :southwest]),
      Leaf(:young, 0, 3, [:west, :west, :west]),
      Leaf(:young, -5, 3, [:northeast, :northwest]),
      Leaf(:young, -4, 0, [:northeast, :northeast, :east]),
      Leaf(:young, 1, -4, [:east, :southeast, :southeast]),
    ],
    outskirts: [Cell { q: -5, r: 5 }, Cell { q: -6, r: 2 }, Cell { q: 6, r: -1 }],
  },
  Level {
    name: "The Royal Chamber",
    lesson: "Only a perfect ring will do for this queen.",
    colony: Colony { ants: 4, silk: 5, room: 19 },
    par: 7,
    leaves: [
      Leaf(:young, 3, 3, [:northeast, :northwest]),
      Leaf(:grown, -2, 4, [:east, :northeast]),
      Leaf(:young, -4, 1, [:southeast, :southeast, :east]),
      Leaf(:grown, -3, -1, [:northeast, :northeast]),
      Leaf(:old, 2, -3, [:west, :southwest]),
      Leaf(:young, 5, -1, [:northwest, :northwest]),
    ],
  },
]
