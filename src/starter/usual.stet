// The operations that most woodworking boards would start with.
import ../../share/category { Category }

pub table Usual | title: Str                  | category: Category | tools: Str {
  rough_cut     | "Cut to rough size"         | :cutting           | "Any handsaw, jigsaw or circular saw"
  rip           | "Rip a straight edge"       | :cutting           | "Table saw, track saw"
  crosscut      | "Crosscut square"           | :cutting           | "Miter saw, table saw"
  miter         | "Cut true miters"           | :cutting           | "Miter saw, miter trimmer"
  curve         | "Saw a curve"               | :cutting           | "Jigsaw, coping saw, bandsaw"
  resaw         | "Resaw thin boards"         | :cutting           | "Bandsaw, frame saw"
  sand          | "Sand smooth"               | :surfacing         | "Sanding block, orbital sander"
  plane         | "Plane an edge"             | :surfacing         | "Hand plane, jointer"
  flatten       | "Flatten a wide face"       | :surfacing         | "Thickness planer, drum sander"
  drill         | "Drill freehand"            | :drilling          | "Cordless drill, brace"
  drill_square  | "Drill dead square"         | :drilling          | "Drill press"
  drill_rows    | "Drill evenly spaced holes" | :drilling          | "Line borer, CNC router"
  rout          | "Rout along a guide"        | :shaping           | "Handheld router"
  profile       | "Profile small parts"       | :shaping           | "Router table, shaper"
  circle        | "Cut a true circle"         | :shaping           | "CNC router"
  turn          | "Turn on a lathe"           | :shaping           | "Wood lathe"
  dado          | "Cut dadoes and grooves"    | :joining           | "Dado stack, plow plane"
  mortise       | "Cut mortises"              | :joining           | "Mortiser, mortise chisel"
  box_joint     | "Cut box joints"            | :joining           | "Box joint cutter"
  spline        | "Slot corners for splines"  | :joining           | "Biscuit joiner"
  glue          | "Glue and clamp"            | :finishing         | "A few clamps"
  finish        | "Apply a finish"            | :finishing         | "Brush, rag"
}
