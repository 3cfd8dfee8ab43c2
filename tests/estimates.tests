// When the reports say that an estimate is still growing.
import latency { Investigator }
import ./hoist { after, go_on, motor }

// Each line's cell in the summary, which its details have to agree with.
fn expect_estimates(run: Investigator, expected: [Str]) {
  summary = run.summary()
  for line, estimate in expected {
    cells = summary.lines()[1 + line].split_text("  ").filter(cell => not cell.is_blank())
    expect cells[7].trim() == estimate
    expect run.details(line).contains("would wait {estimate} cycles.") == (estimate != "-")
  }
}

test "there's no estimate before the first step" { expect_estimates(after([]), ["-", "-", "-"]) }

test "an estimate is marked until its mask is closed" {
  var run = after([:execute(0x10, 40), :mask(0x14, 1, level: 7), :execute(0x18, 300)])
  expect_estimates(run, ["at least 313", "312", "312"])
  go_on(edit run, [:unmask(0x1c, 1)])
  expect_estimates(run, ["314", "312", "312"])
}

test "an ongoing blockage that isn't the longest doesn't mark the estimate" {
  run = after([:execute(0x10, 400), :mask(0x14, 1, level: 7), :execute(0x18, 300)])
  expect_estimates(run, ["412", "412", "412"])
}

test "an estimate is marked while a more urgent request is due" {
  expect_estimates(after([:execute(0x10, 40), :request(motor, 40)]), ["at least 52", "52", "52"])
}
