import ./events { Event, Priority }

fn Controller.apply(edit self, event: Event) {
  match event {
    :request(line, at) => @request(line, at)
    :execute(address, cycles) => @execute(address, cycles)
    :sleep(address, cycles) => @sleep(address, cycles)
    :mask(address, cycles, level) => @mask(address, cycles, level)
    :unmask(address, cycles) => @unmask(address, cycles)
    :enter(line) => @enter(line)
    :leave(address, cycles) => @leave(address, cycles)
  }
}

// Lines 1 and 2 share a priority.
fn after(trace: [Event]) -> Controller {
  var controller = Controller(Wiring([2, 5, 5, 9], 10))
  for event in trace { controller.apply(event) }
  controller
}

test "the highest priority is accepted first, and the lowest line breaks a tie" {
  expect after([]).due() is none
  expect after([:request(0, 0), :request(3, 0), :request(1, 0)]).due() == 3
  expect after([:request(2, 0), :request(1, 0)]).due() == 1
}

test "a mask blocks its own level, and nothing above it" {
  expect after([:mask(0, 1, 5), :request(1, 1)]).due() is none
  expect after([:mask(0, 1, 4), :request(1, 1)]).due() == 1
}

test "only a higher priority interrupts a handler" {
  expect after([:request(2, 0), :enter(2), :request(1, 10)]).due() is none
  expect after([:request(2, 0), :enter(2), :request(3, 10)]).due() == 3
}

test "an inner mask can't lower the level, however deep it is" {
  var controller = after([:mask(0, 1, 5), :request(1, 1)])
  for depth in 0..1000 { controller.apply(:mask(4, 1, depth % 16)) }
  for _ in 0..1000 { controller.apply(:unmask(8, 1)) }
  expect controller.due() is none
  controller.apply(:unmask(12, 1))
  expect controller.due() == 1
}

test "all 32 lines can be pending and blocked" {
  var controller = Controller(Wiring(List.filled(32, Priority(15)), 1))
  controller.apply(:mask(0, 1, 15))
  for line in 0..32 { controller.apply(:request(line, 1)) }
  controller.apply(:unmask(4, 1))
  for line in 0..32 {
    controller.apply(:enter(line))
    controller.apply(:leave(8, 1))
  }

  expect controller.due() is none
}

test "what the controller couldn't have done is refused" {
  expect after([:request(4, 0)]) fails :unknown_line(4)
  expect after([:execute(0, 3), :execute(4, 2), :request(0, 2)]) fails :outside_last_step(2, 3, 5)
  expect after([:execute(0, 3), :request(0, 4)]) fails :outside_last_step(4, 0, 3)
  expect after([:request(0, 0), :execute(0, 1)]) fails :must_enter(0)
  expect after([:sleep(0, 9), :request(0, 8)]) fails :slept_through(0)
  expect after([:enter(0)]) fails :not_due(0)
  expect after([:request(0, 0), :request(1, 0), :enter(0)]) fails :not_due(0)
  expect after([:mask(0, 1, 2), :request(0, 1), :enter(0)]) fails :not_due(0)
  expect after([:unmask(0, 1)]) fails :no_open_mask
  expect after([:mask(0, 1, 2), :request(1, 1), :enter(1), :unmask(4, 1)]) fails :no_open_mask
  expect after([:leave(0, 1)]) fails :no_running_handler
  expect after([:execute(0, events.last_cycle), :execute(4, 1)]) fails :clock_overflow
}

test "a handler can't return with a mask open, even one that blocks nothing new" {
  expect after([
    :request(0, 0),
    :enter(0),
    :mask(0, 1, each(1, 7)),
    :leave(4, 1),
  ]) fails :mask_left_open
}

test "a refusal says what would have been accepted" {
  expect "{Refusal.outside_last_step(at: 2, earliest: 3, latest: 5)}"
    == "a request at cycle 2 isn't in the last step, which ran from 3 to 5"
}
