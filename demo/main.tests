test "the flash write's mask is blamed, and not the trip log's" {
  investigator = investigate(elevator())
  flash = latency.Cause.mask(latency.Mask { address: 5, level: 15 })
  expect investigator.worst_delays(position_sensor).map(delay => delay.causes[0].cause)
    == [flash, flash]
  expect investigator.estimate(position_sensor)?.blockage.culprit == flash
}
