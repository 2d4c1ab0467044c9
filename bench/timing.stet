// How the benchmarks time their work. Times go to standard error, so that standard output has only
// results, which are the same on every run.

pub data TooSlow { step: Text, time: Duration, limit: Duration }

pub fn time_of<E>(work: fn() fails E) -> Duration fails E {
  start = Clock.monotonic()
  work()
  Clock.monotonic() - start
}

pub fn log_time<E>(step: LogLine, work: fn() fails E) fails E {
  Log.line("{step}: {time_of(work)}")
}

pub fn check_time(step: Str, time: Duration, limit: Duration) {
  Log.line("{step} took {time}, and has to take less than {limit}")
  if time >= limit { fail TooSlow { step, time, limit } }
}
