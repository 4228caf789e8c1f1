import ./cues { cues_of }

test "the study's notes come on their beats, and the last two together" {
  expect study.notes.map(note => Int(note.at)) == [
    0, 1020, 1360, 1700, 2720, 4080, 4760, 5440, 6120, 6460, 6800, 7480, 7820, 8160, 9520, 10_200,
    10_880, 11_560, 11_900, 12_240, 12_920, 13_260, 13_600, 14_960, 16_570, 18_730, 20_340, 21_700,
    22_040, 22_380, 23_060, 23_400, 24_080, 24_080,
  ]
}

test "a slide takes eight steps and holds for a beat, and the vibrato has 24" {
  pauses = cues_of(study.notes[23..24]).map(cue => cue.pause.ms())
  expect pauses == [340] + List.filled(7, 30) + [340] + List.filled(23, 30) + [1000]
}
