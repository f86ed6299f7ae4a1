// Time for countdowns. A router often has the wrong date, or corrects it at any moment, so this
// uses the steady clock. That clock means nothing after a restart, so a time says which run it's
// from.

// One run of the server, from its start to its exit.
pub data Run { id: Int }

pub fn Run.new() -> Run { Run { id: Random.below(Int.max_value()) } }

pub data Instant { run: Run, micros: Size }

pub fn Run.now(self) -> Instant { Instant { run: self, micros: Clock.monotonic_micros() } }

// A trial may last up to a day.
pub type Seconds = Int where 1 <= it <= 86_400

pub data Countdown { start: Instant, seconds: Int where 0 <= it <= 86_400 }

// Returns one that's over at any time.
pub fn Countdown.spent(run: Run) -> Countdown {
  Countdown { start: Instant { run, micros: 0 }, seconds: 0 }
}

// Returns 0 or less once the time is up, or if the server has restarted.
pub fn Countdown.micros_left(self, now: Instant) -> Int {
  if now.run == @start.run { @start.micros + @seconds * 1_000_000 - now.micros } else { 0 }
}

pub fn Countdown.is_over(self, now: Instant) -> Bool {
  claim result == (now.run != @start.run or now.micros - @start.micros >= @seconds * 1_000_000)

  @micros_left(now) <= 0
}
