// What the other tests expect of an export. This is spelled out apart from the program's own.

pub const titles = "Period,Project,Allocated,Uncovered"

// An export's first line, with its line feed.
pub const heading = "{titles}\n"
