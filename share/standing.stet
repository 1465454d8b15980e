// Where a post stands for one reader.
pub table Standing | title: Str {
  ready            | "Build it now"
  after_jigs       | "Build a jig first"
  out_of_reach     | "Out of reach"
}
