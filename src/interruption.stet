// A signal is only noticed at a wait, so long work has to stop and look for one.
import tasks

pub data Interrupted {}

pub Interrupted is Shown {
  fn text(self) -> LogLine { "interrupted" }
}

pub fn expect_no_signal() {
  if not tasks.yield_now() { fail Interrupted {} }
}
