test "the series follows `exp`, most closely for steps as short as the synthesizer's" {
  for hundredths in 0..=3000 {
    nepers = F64(hundredths) / 100.0
    expect fade(nepers).is_near((-nepers).exp(), if nepers <= 0.2 { 1e-8 } else { 0.0007 })
  }
}
