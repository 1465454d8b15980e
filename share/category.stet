// The headings that the operations are listed under, in the order that work is usually done.
pub table Category | title: Str {
  cutting          | "Cutting"
  surfacing        | "Flattening and smoothing"
  drilling         | "Drilling"
  shaping          | "Shaping"
  joining          | "Joining"
  finishing        | "Assembly and finishing"
  other            | "Other"
}
