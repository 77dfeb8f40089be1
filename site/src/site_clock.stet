// The time in Egypt. The server sets it, since this device's clock may be wrong. The device only
// keeps it going in between.
import ../../share/site_time { SiteTime }

var server_lead = 0s

pub var now = SiteTime(Clock.now())

pub fn set(server_time: Moment) {
  @server_lead = server_time - Clock.now()
  @now = SiteTime(server_time)
}

task tick {
  loop {
    await sleep(10s)
    @now = SiteTime(Clock.now() + @server_lead)
  }
}
