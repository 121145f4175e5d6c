// The date on this device, which moves on at midnight even if the page stays open.
import locale
import time

pub var date = current_date()

task follow_clock {
  loop {
    await sleep(1m)
    @date = current_date()
  }
}

fn current_date() -> time.Date {
  now = Clock.now()
  locale.local_date(now) else time.date(now)
}
