// The settings of an analysis, with all of their defaults.
import cli
import ./spectrum { Floor }

pub type Length = Duration where it >= 0s, "can't be negative"
type Cents = F64 where it >= 0.0, "can't be negative"

pub data Settings {
  window: Length = 100ms,  // the length of a frame: longer tells closer tones apart
  hop: Length? = none,  // the time from one frame to the next (a tenth of the window by default)
  gap: Length? = none,  // the longest silence that a partial survives (half the window by default)
  // drop partials that sound for less than this (the window by default)
  min_length: Length? = none,
  glide: Cents = 50.0,  // how far a partial may move from one peak to its next
  floor: Floor = 60.0,  // ignore peaks this far below the highest sample
}

pub Settings is cli.Cli { glide as "--glide CENTS", floor as "--floor DB" }

pub fn Settings.hop_or_default(self) -> Length { @hop else (@window / 10) }

pub fn Settings.gap_or_default(self) -> Length { @gap else (@window / 2) }

pub fn Settings.min_length_or_default(self) -> Length { @min_length else @window }
