// Example posts, which show a new board's members how jigs lead to one another.
import ./usual { Usual }

// An example that provides something is a jig.
pub data Example {
  title: Text,
  summary: Text,
  steps: List<Text>,
  needs: List<Usual>,
  provides: List<Usual> = [],
}

pub const jigs: List<Example> = [
  Example {
    title: "Circular saw track",
    summary: "Two strips of plywood that guide a circular saw as straight as a table saw.",
    steps: [
      "Saw the factory edge off a plywood sheet, as a 60 mm strip. That's the fence.",
      "Glue it to a 300 mm strip, with its factory edge facing the wide side.",
      "Run your saw along the fence. The new edge shows exactly where each cut will fall.",
    ],
    needs: [:rough_cut, :glue],
    provides: [:rip],
  },
  Example {
    title: "Crosscut and miter box",
    summary: "A trough with slots at 90° and 45°, for cuts that close without gaps.",
    steps: [
      "Rip three hardwood strips, 80 mm wide, and glue them into a trough.",
      "Knife lines across the top at 90° and at 45° each way, and saw down them slowly.",
    ],
    needs: [:rip, :glue],
    provides: [:crosscut, :miter],
  },
  Example {
    title: "Drill guide block",
    summary: "Keeps a hand drill square to the work.",
    steps: [
      "Crosscut two blocks, and glue them into an L on a flat surface.",
      "Drill with the bit's shank resting in the inside corner.",
    ],
    needs: [:crosscut, :glue, :drill],
    provides: [:drill_square],
  },
  Example {
    title: "Shelf pin template",
    summary: "A strip that steps along a row of holes, 32 mm at a time.",
    steps: [
      "Rip a 70 mm hardwood strip, and mark centers 32 mm apart.",
      "Drill them square at 5 mm. To extend a row, pin the template through its last hole.",
    ],
    needs: [:rip, :drill_square],
    provides: [:drill_rows],
  },
  Example {
    title: "Router dado guide",
    summary: "Two fences that close on the shelf itself, so every groove fits.",
    steps: [
      "Rip two fences, and fix one square to a pair of cleats.",
      "Pinch the shelf between the fences, clamp the second, and rout with a pattern bit.",
    ],
    needs: [:rip, :crosscut, :rout],
    provides: [:dado],
  },
  Example {
    title: "Spline cradle",
    summary: "Holds a mitered corner point down while you cut a slot through it.",
    steps: [
      "Miter two supports, and glue them to an upright so that they form a V.",
      "Clamp the frame in the V, and saw the slot against the upright.",
    ],
    needs: [:miter, :glue],
    provides: [:spline],
  },
  Example {
    title: "Router flattening sled",
    summary: "Rails and a bridge that let a router flatten a slab of any width.",
    steps: [
      "Rip two rails to the same height, and clamp them level on each side of the slab.",
      "Build a stiff bridge with a slot for the bit, and take off 1 mm at each pass.",
    ],
    needs: [:rip, :rout, :glue],
    provides: [:flatten],
  },
]

pub const projects: List<Example> = [
  Example {
    title: "Turned three-legged stool",
    summary: "A round seat on splayed legs, which never rocks.",
    steps: [
      "Cut a 300 mm seat, and turn three legs.",
      "Drill the seat, then glue and wedge the legs.",
    ],
    needs: [:circle, :turn, :drill_square, :glue],
  },
  Example {
    title: "End-grain cutting board",
    summary: "A maple and walnut checkerboard that's kind to knives.",
    steps: [
      "Glue up alternating strips, and crosscut the panel into 40 mm slices.",
      "Stand them on end, flip every other one, and glue again. Flatten, sand and oil.",
    ],
    needs: [:rip, :crosscut, :glue, :flatten, :sand],
  },
  Example {
    title: "Box-jointed tool tote",
    summary: "An open carrier with strong corners and a curved handle.",
    steps: [
      "Joint the four sides, and groove them for the base.",
      "Saw out the handle, and glue up.",
    ],
    needs: [:crosscut, :box_joint, :dado, :curve, :glue],
  },
  Example {
    title: "Bookcase with movable shelves",
    summary: "One sheet of birch plywood, with shelves that move as your books do.",
    steps: [
      "Rip the sheet into 280 mm strips, and crosscut the sides and shelves.",
      "Drill two rows of pin holes in each side, measuring both from the bottom.",
      "Glue up the case, check its diagonals, and fit the back.",
    ],
    needs: [:rip, :crosscut, :drill_rows, :glue, :finish],
  },
  Example {
    title: "Splined picture frame",
    summary: "Oak with walnut keys across the corners, for an A4 print.",
    steps: [
      "Glue two strips together to form a rebate, and miter four sides from that.",
      "Glue up the frame, slot each corner, and glue in the splines.",
      "Trim them flush, sand to 220 grit, and oil.",
    ],
    needs: [:rip, :miter, :spline, :glue, :sand],
  },
  Example {
    title: "Wren house",
    summary: "One cedar fence board and an afternoon. A good one to build with a child.",
    steps: ["Saw six pieces, and drill a 28 mm entrance.", "Glue them up, and screw on the roof."],
    needs: [:rough_cut, :drill, :glue],
  },
  Example {
    title: "Serving paddle",
    summary: "Turns an offcut into something to put the cheese on.",
    steps: [
      "Saw out a shape that you like, and drill a hole to hang it by.",
      "Sand it, and oil it.",
    ],
    needs: [:rough_cut, :drill, :sand, :finish],
  },
]
