import cli
import ./times { Interval, Time }

pub type Instructions = Int where 1 <= it <= 1 << 56, "must be from 1 to 2^56"

pub data Settings {
  primary_speed: Instructions = 50,  // the primary's instructions per microsecond
  standby_speed: Instructions = 35,  // the standby's instructions per microsecond
  primary_clock: Time = 0s,          // what the primary's clock shows at boot
  standby_clock: Time = 0s,          // what the standby's clock, and each spare's, shows at boot
  max_lag: Instructions = 20_000,    // how many instructions the primary may get ahead
  quantum: Interval = 20us,          // the mean time between timer interrupts
  latency: Time = 50us,              // the least that a message takes
  jitter: Time = 20us,               // the most that a message takes beyond that
  heartbeat: Interval = 100us,       // the longest that a live primary stays silent
  stop_at: Time? = none,             // shut the service down at this time, if it's still running
  spare_after: Interval? = none,     // copy the service to a spare this long after each takeover
  seed: Int = 1,                     // decides the timer, the jitter, and each crash time's loss
}

pub Settings is cli.Cli

// The silence after which the standby takes over. It's longer than a live primary's can ever be.
pub fn Settings.timeout(self) -> Duration { @latency + @jitter + 2 * @heartbeat }
