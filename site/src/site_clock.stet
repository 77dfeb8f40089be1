// The time in Egypt, by this device's clock. It only chooses what's shown, since the server goes by
// its own.
import ../../share/site_time { SiteTime }

pub var now = SiteTime(Clock.now())

task tick {
  loop {
    await sleep(10s)
    @now = SiteTime(Clock.now())
  }
}
