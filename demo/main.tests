test "the flash write's mask is blamed, and not the trip log's" {
  investigator = investigate(elevator())
  flash = latency.Cause.mask(latency.Mask { address: 5, level: 15 })
  expect investigator.worst_delays(position_sensor).map(delay => delay.causes[0].cause)
    == [flash, flash]
  expect investigator.estimate(position_sensor)?.blockage.culprit == flash
}

test "the deadline's groups show the bus handler as well as the mask" {
  investigator = investigate(elevator())
  expect investigator.deadline_status(position_sensor)?.late == 27
  expect investigator.late_groups(position_sensor).map(group => {
    (group.culprit, group.late, group.lost, group.worst.cycles, group.worst.requested_at)
  })
    == [
      (latency.Cause.mask(latency.Mask { address: 5, level: 15 }), 18, 1, 3191, 14141204),
      (latency.Cause.handler(2), 9, 0, 606, 19179664),
    ]

  expect investigator.details(position_sensor)
    .contains("Deadline of 200 cycles: missed, 27 late of 6,670 served\n")
}
