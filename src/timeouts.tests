// The numbers here are the ones in NOTES.md.
import ./scenario { Delay, Weather }

// A unit is 35ms.
const three = Scenario { coordinators: 3, weather: Weather { delay: Delay { low: 2, high: 7 } } }

// The different waits that a node may draw after this many tries.
fn waits(node: Node, tries: Size, is_pressing: Bool = false) -> List<Int> {
  var rng = random.new(1)
  Set.of(List.filled_by(20, _ => wait(three, node, tries, is_pressing, edit rng))).keys()
}

test "the storefront and the services only back off after trying every coordinator" {
  (node, units) = each((Node.storefront, 8), (Node.service(:courier), 4))
  for tries in 1..=12 {
    drawn = waits(node, tries)
    if tries % 4 == 0 {
      expect drawn.size > 1 and drawn.all(each => each >= units * 35)
    } else {
      expect drawn == [units * 35]
    }
  }
}

test "a coordinator waits one unit while it asks for votes or presses on, and otherwise backs off" {
  expect waits(:coordinator(0), each(1, 2)) == [35]

  tries = each(3, 10, 1000)
  expect waits(:coordinator(0), tries, is_pressing: true) == [35]
  drawn = waits(:coordinator(0), tries)
  expect drawn.size > 1 and drawn.all(each => each >= 35)
}

test "a run gives up at its stop time, or else long after its latest `at` line" {
  script: List<(scenario.Millis, scenario.Event)> = [(900, :place(0)), (100, :place(1))]
  expect stop_time(Scenario { ..three, script }) == 900 + (5000 + 3 * 500) * 35
  expect stop_time(Scenario { ..three, script, stop: 200 }) == 200
}

test "a retry puts the stop time off, as far as the clock goes" {
  expect stop_time_after(three, 7000) == 7000 + (5000 + 3 * 500) * 35
  expect stop_time_after(Scenario { ..three, stop: 200 }, 100) == 200

  year = scenario.max_millis
  slowest = Scenario {
    coordinators: 65_535,
    weather: Weather { delay: Delay { low: year, high: year } },
  }

  expect stop_time_after(slowest, year) == year + (5000 + 65_535 * 500) * 5 * year
  expect stop_time_after(slowest, 200_000_000 * year) == 250_000_000 * year
}
