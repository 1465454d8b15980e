// A project is built for its own sake. A jig is built to let a simple tool do a harder job.
pub table Kind | title: Str {
  project      | "Project"
  jig          | "Jig"
}
