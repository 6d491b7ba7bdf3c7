// Makes sounds for tests, whose true frequencies and levels are known.
import math { tau }
import random
import ./wav { Recording, SampleRate }

pub const rate = 8000

pub fn sine(hz: F64, time: F64) -> F64 { (tau * hz * time).sin() }

// A tone that's at `hz` when the time is 0, and rises steadily in pitch.
pub fn gliding_sine(hz: F64, cents_per_second: F64, time: F64) -> F64 {
  growth = 2.0.ln() * cents_per_second / 1200.0  // The frequency is hz * exp(growth * time).
  sine(hz, (growth * time).exp() / growth)
}

// `wave` gives the sample at a time in seconds.
pub fn samples_of(length: Duration, wave: fn(F64) -> F64) -> List<F32> {
  List.filled_by(length.ms() * rate / 1000, at => F32(wave(F64(at) / F64(rate))))
}

pub fn sound(length: Duration, wave: fn(F64) -> F64) -> Recording {
  Recording { rate, channels: [samples_of(length, wave)] }
}

// A sine at any sample rate, which begins `turns` of the way through its cycle.
pub fn steady_tone(length: Duration, sample_rate: SampleRate, hz: F64, turns: F64) -> Recording {
  samples = List.filled_by(length.ms() * sample_rate / 1000, at => {
    F32(0.5 * sine(hz, F64(at) / F64(sample_rate) + turns / hz))
  })

  Recording { rate: sample_rate, channels: [samples] }
}

pub fn noise(length: Duration, seed: Int) -> Recording {
  var rng = random.new(seed)
  sound(length, _ => rng.float() - 0.5)
}
