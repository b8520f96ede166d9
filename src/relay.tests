// The timeouts, of the first 30, at which it asks the others.
fn turns(coordinators: Size, asker: Node, asked_until: Size) -> List<Int> {
  var relay = Relay.new(), taken = List<Int>()
  for tries in 1..=30 {
    if tries <= asked_until { relay.note_question(asker) }
    if relay.take_turn(tries, coordinators, is_helping: false) { taken.push(tries) }
  }

  taken
}

test turns {
  2, :storefront, 12       => [10, 11, 12]
  2, :service(:depot), 9   => []
  10, :service(:depot), 21 => [20, 24]
  10, :coordinator(3), 1   => [10, 20, 24, 28]
  16, :storefront, 30      => []
}

test "the first coordinator to ask gets one extra turn, at the next timeout" {
  is_helping = each(false, true)
  var relay = Relay.new()
  for tries in 12..=13 {
    relay.note_question(:coordinator(tries))
    expect relay.take_turn(tries, 50, is_helping) == (tries == 12)
  }
}

test "a helper asks at its first timeout, and then at one in every tenth of the coordinators" {
  (coordinators, expected): (Size, List<Int>) = each((10, [1, 2, 3, 4]), (21, [1, 4]), (5000, [1]))
  var relay = Relay.new()
  for tries in 1..=4 {
    expect relay.take_turn(tries, coordinators, is_helping: true) == expected.has(tries)
  }
}

test "the first 19 coordinators that ask are remembered, once each" {
  var relay = Relay.new()
  for id in [30, 30, 1] { relay.note_question(:coordinator(id)) }
  for id in 1..30 { relay.note_question(:coordinator(id)) }
  expect relay.askers == [30] + List.filled_by(18, id => id + 1)
}
