import ../rules/arm { Millis }

pub fn read() -> Millis { Millis(Clock.monotonic_micros() / 1000) }
