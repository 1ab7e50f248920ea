// Lets a test write the saves of older versions, and of players who edit theirs.
pub fn set_idle_ticks(edit machine: Machine, ticks: Int) { machine.idle_ticks = ticks }
