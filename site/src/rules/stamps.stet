// When she did something. A busy page hears of that late, so each gesture carries its own moment.
import ./vibration { Gesture }

// Milliseconds on the browser's clock.
pub type Stamp = distinct Int

pub fn stamp_of(time_stamp: F64) -> Stamp {
  Stamp(time_stamp.round().to_int() else panic("an event's time is finite"))
}

pub data Stamped { stamp: Stamp, gesture: Gesture }
