// When a server counts as full. The store only refuses data at three quarters of the memory limit.
// By then the job queue refuses a decision's errands too, and a restart may leave no room for
// connections. So a server stops growing sooner, while it can still finish what it has begun.
import error
import serving

// What a request adds, and how full memory may be for it.
pub table Growth | max_percent: Int {
  new_work       | 50  // a booking, a closure, a move, or the answer to a PREPARE
  unknown_abort  | 65  // This ends a move, so it goes on after new work has stopped.
}

pub fn check(growth: Growth) {
  if serving.lasts_past(growth.max_percent, 0) {
    fail error.unavailable("memory is over {growth.max_percent}% full, so raise STET_MEMORY")
  }
}
