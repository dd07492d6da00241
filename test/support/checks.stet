// What the programs in test/ share.
import tasks

pub fn check(is_right: Bool, what: Str) {
  if not is_right { panic("wrong: {what}") }
}

// Does some work, and prints how long it took.
pub fn timed<E>(what: Str, work: fn() fails E) fails E {
  start = Clock.monotonic()
  work()
  Console.print("{what}: {Clock.monotonic() - start}")
}

// Times some work, and panics if it goes over the limits.
pub fn within_limits<E: Copy>(what: Str, limits: tasks.Limits, work: fn() fails E) fails E {
  timed(what, () => {
    tasks.isolated(limits, f: () => work()) catch tasks.StopReport(report) {
      panic("{what}: {report}")
    }
  })
}
