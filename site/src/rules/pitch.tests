test "the strings are tuned in pure fifths from A at 110 Hz" (string: StringNumber) {
  ratios = [16.0 / 27.0, 2.0 / 3.0, 64.0 / 81.0, 8.0 / 9.0, 1.0, 32.0 / 27.0, 4.0 / 3.0]
  expect hertz(open_pitch(string)).is_near(110.0 * ratios[string - 1], 0.0001)
  expect pitch_name(open_pitch(string)) == ["C2", "D2", "F2", "G2", "A2", "C3", "D3"][string - 1]
}

test "a harmonic is that many times its string's frequency" (harmonic: Division) {
  expect harmonic_interval(harmonic) == interval_of(F64(harmonic))
}

expect pitch_name(6_149_000) == "C♯4" and tuning_label(6_149_000) == "49 cents sharp"
expect pitch_name(6_151_000) == "D4" and tuning_label(6_151_000) == "49 cents flat"
expect tuning_label(5_999_501) == "in tune"
expect tuning_label(5_999_400) == "1 cent flat"
expect note_of(8_649_000) == 86 and note_of(8_651_000) is none
