// The branches to play, from the easiest to the hardest.
import ./game { Colony }
import ./leaf { Leaf }
import ./level { Level }

pub const all: List<Level> = [
  Level {
    name: "First Seam",
    lesson: "Drag from one leaf to the other, haul until they meet, and stitch them.",
    colony: Colony { ants: 6, silk: 1, room: 2 },
    par: 3,
    leaves: [
      Leaf(:young, -1, -1, [:southwest, :southeast, :east]),
      Leaf(:grown, 3, 1, [:northeast, :northwest, :west]),
    ],
  },
  Level {
    name: "Three Walls",
    lesson: "Leaves that touch make a wall, even without silk between them.",
    colony: Colony { ants: 4, silk: 1, room: 4 },
    par: 2,
    leaves: [
      Leaf(:grown, 3, -1, [:southeast, :southwest, :west]),
      Leaf(:grown, -2, 0, [:southeast, :southeast]),
      Leaf(:old, 2, -2, [:west, :west, :southwest]),
    ],
  },
  Level {
    name: "Soft and Stiff",
    lesson: "Each number is a stiffness. The lower one gives way, and goes up by one as it bends.",
    colony: Colony { ants: 4, silk: 2, room: 3 },
    par: 4,
    leaves: [
      Leaf(:grown, -3, 2, [:east, :east, :east]),
      Leaf(:young, -3, -1, [:northeast, :east, :east]),
      Leaf(:old, 3, 0, [:northwest, :northwest]),
    ],
  },
  Level {
    name: "All Together",
    lesson: "Stitched leaves move as one, and their stiffness adds up.",
    colony: Colony { ants: 6, silk: 2, room: 5 },
    par: 5,
    leaves: [
      Leaf(:grown, 2, 1, [:northeast, :northwest, :northwest]),
      Leaf(:grown, -4, 3, [:east, :east, :east]),
      Leaf(:young, 0, -4, [:southwest, :southwest, :southwest]),
    ],
  },
  Level {
    name: "Short of Silk",
    lesson: "In a tie, the leaf that you drag from is the one that moves.",
    colony: Colony { ants: 4, silk: 2, room: 7 },
    par: 4,
    leaves: [
      Leaf(:young, -1, -2, [:east, :east, :east]),
      Leaf(:grown, 4, -1, [:southeast, :southwest]),
      Leaf(:young, 0, 2, [:west, :west]),
      Leaf(:grown, -4, 0, [:southeast, :southeast, :southeast]),
    ],
  },
  Level {
    name: "The Anchor",
    lesson: "Leaves that already touch can be stitched without a haul, to make a stiffer side.",
    colony: Colony { ants: 6, silk: 2, room: 5 },
    par: 3,
    leaves: [
      Leaf(:grown, -1, -2, [:east, :east]),
      Leaf(:grown, 4, -1, [:southeast, :southwest, :southwest]),
      Leaf(:grown, -2, -1, [:southeast, :southeast, :southeast]),
    ],
  },
  Level {
    name: "Room to Spare",
    lesson: "The dots under each number are the notches that its stem can still bend.",
    colony: Colony { ants: 4, silk: 3, room: 8 },
    par: 4,
    leaves: [
      Leaf(:grown, -1, -2, [:northeast, :east, :east]),
      Leaf(:old, 4, -3, [:southeast, :southeast, :southwest]),
      Leaf(:grown, 1, 2, [:west, :west]),
      Leaf(:young, -4, 1, [:east, :southeast]),
    ],
  },
  Level {
    name: "In Passing",
    lesson: "Haul toward one leaf, and stitch to another on the way. The first springs back.",
    colony: Colony { ants: 6, silk: 2, room: 3 },
    par: 4,
    leaves: [
      Leaf(:young, 2, 1, [:southwest, :west]),
      Leaf(:young, -3, 1, [:northwest, :northeast, :northeast]),
      Leaf(:old, 3, -3, [:southeast, :southwest]),
    ],
  },
  Level {
    name: "Windfall",
    lesson: "There is more than one nest here. Look for the one that takes the fewest hauls.",
    colony: Colony { ants: 4, silk: 3, room: 6 },
    par: 5,
    leaves: [
      Leaf(:grown, 0, -4, [:east, :southeast, :southeast]),
      Leaf(:old, 4, -2, [:southwest, :southwest, :southwest]),
      Leaf(:young, 0, 3, [:west, :west]),
      Leaf(:young, -3, -1, [:southwest, :southeast, :southeast]),
    ],
  },
]
