import unix { Process }

// This leaves out the time that other programs take from this one.
pub fn cpu_micros() -> Int { Process.read_clock(:thread) / 1000 }
