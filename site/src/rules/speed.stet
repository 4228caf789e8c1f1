// How fast a phrase is played. Everything in it takes `stretch` times as long as it did.
pub table Speed | label: Str | stretch: Int {
  full          | "Full"     | 1
  half          | "Half"     | 2
  quarter       | "Quarter"  | 4
}

// How far a phrase gets in so many seconds of the clock.
pub fn Speed.slow(self, seconds: F64) -> F64 {
  claim if 0.0 <= seconds <= 1e9 { 0.0 <= result <= seconds }

  seconds / F64(@stretch)
}
