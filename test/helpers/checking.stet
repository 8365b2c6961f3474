// Checks and timing for the scripts, which can't use `expect`.

pub data Mismatch { what: Text }

pub fn check(what: Str, is_right: Bool) fails Mismatch {
  if not is_right { fail Mismatch { what } }
}

pub fn time_of<E>(action: fn() fails E) -> Duration fails E {
  start = Clock.monotonic()
  action()
  Clock.monotonic() - start
}
