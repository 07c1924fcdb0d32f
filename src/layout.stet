// The names of a route's files. Its folder may hold others too.

// The log's library makes the names of its two files from this one.
pub const log_name = "route"
pub const log_files: List<Text> = ["route.0", "route.1"]

pub const queue_file = "route.queue"

// The name is written out, since a path follows fewer links if its name comes from a constant.
pub fn tally_path(folder: Path) -> Path { "{folder}/route.tally" }

pub fn is_own_file(name: Str) -> Bool { name.starts_with("route.") }
