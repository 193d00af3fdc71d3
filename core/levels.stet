// The two things that decide whether a procedure may start: levels and protected regions.

// A thread's own code runs at the normal level, and a procedure runs at the level that it was
// queued for. The cases are in rising order of privilege.
pub type Level = normal | user | service | kernel

// A level that procedures can be queued for.
pub type Privilege = Level where it != :normal

// The order in which a thread's queues are served.
pub const highest_first: [Privilege; 3] = [:kernel, :service, :user]

pub fn Level.is_above(self, other: Level) -> Bool { Int(self) > Int(other) }

claim Level.kernel.is_above(:service) and Level.service.is_above(:user)
claim Level.user.is_above(:normal)

claim every a: Level {
  every b: Level { not (a.is_above(b) and b.is_above(a)) }
}

// A critical region holds off service and user procedures. A guarded one holds off kernel
// procedures too.
pub type Region = critical | guarded
