// How the scripts here fail.

pub data WrongAnswer { check: Text }

pub fn check(name: Str, is_right: Bool) {
  if not is_right { fail WrongAnswer { check: name } }
}

// A limit on a job's time. Check it at every step, so that a slow job is stopped early.
pub type Deadline { job: Text, limit: Duration, start: MonotonicTime }

pub fn Deadline.new(take job: Text, limit: Duration) -> Deadline {
  Deadline { job, limit, start: Clock.monotonic() }
}

pub fn Deadline.check(self) {
  if Clock.monotonic() >= @start + @limit { fail WrongAnswer { check: "{@job}, within {@limit}" } }
}
