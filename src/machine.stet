// The computer that the work is shared out for. On any other, only the time and memory differ.

pub const cores = 4
