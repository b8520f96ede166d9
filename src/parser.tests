fn goods(name: Str, count: Size) -> basket.Goods { Map.of_pairs([(copy name, count)]) }

test "every setting, the stock and an order are read" {
  text = """
    acceptors 5  # A comment.
    coordinators 3
    delay 2ms 1.5s
    loss 10%
    duplicates 100%
    late 1%
    seed 9
    stop 2m
    retry 3 100ms

    item milk 0
    courier ana 2
    coupon SAVE5 1
    at 40ms order alice via coordinator-3: coupon SAVE5, 2 milk,courier ana
    """
  expect parse(text) == Scenario {
    acceptors: 5,
    coordinators: 3,
    weather: scenario.Weather {
      delay: Delay { low: 2, high: 1500 },
      loss: 10,
      duplicates: 100,
      late: 1,
    },
    seed: 9,
    stop: 120_000,
    retry: Retry { count: 3, wait: 100 },
    stock: [goods("milk", 0), goods("ana", 2), goods("SAVE5", 1)],
    orders: [
      Order {
        name: "alice",
        basket: [goods("milk", 2), goods("ana", 1), goods("SAVE5", 1)],
        first_coordinator: 2,
      },
    ],
    script: [(40, :place(0))],
  }
}

test "failures name their nodes" {
  text = "at 2s crash acceptor-3\nat 1s restart depot\nat 0s cut storefront coordinator-2\nat 3s mend courier promotion"
  expect parse(text).script == [
    (2000, :crash(:acceptor(2))),
    (1000, :restart(:service(:depot))),
    (0, :cut(:storefront, :coordinator(1))),
    (3000, :mend(:service(:courier), :service(:promotion))),
  ]
}

expect parse("\u{feff}\r\n# Nothing.\r\n") == Scenario {}
expect parse("#\tA comment may change direction: \u{200f}") == Scenario {}

fn complaint(text: Str) -> Text {
  _ = parse(text) catch e { return "{e.line}: {e.message}" }
  "none"
}

test complaint {
  "seed -1"                                  => "1: expected a whole number, but found `-1`"
  "at 0s order a 1 x"                        => "1: expected `at TIME order NAME [via COORDINATOR]: BASKET`"
  "at 0s order a: x"                         => "1: expected `COUNT ITEM`, `courier NAME` or `coupon NAME`, but found `x`"
  "at 1s crash acceptor-0"                   => "1: there's no node acceptor-0"
  "at 1s cut depot"                          => "1: expected `at TIME cut NODE NODE`"
  "at 1s"                                    => "1: expected `at TIME order|crash|restart|cut|mend|restock ...`"
  "\nhello"                                  => "2: no line starts with `hello`"
  ":"                                        => "1: no line starts with `:`"
  "item milk"                                => "1: expected `item NAME COUNT`"
  "item milk -1"                             => "1: expected a count from 0 to 2^56, but found `-1`"
  "item milk 72057594037927937"              => "1: expected a count from 0 to 2^56, but found `72057594037927937`"
  "item a,b 1"                               => "1: expected a name without a comma, but found `a,b`"
  "item milk 1\nitem milk 2"                 => "2: milk is listed twice"
  "item \u{1b}[2J 1"                         => "1: the line has a control character"
  "acceptors 0"                              => "1: expected a count from 1 to 65535, but found `0`"
  "loss 101%"                                => "1: expected a whole percentage from 0% to 100%, but found `101%`"
  "loss 1%\nloss 2%"                         => "2: `loss` is set twice"
  "delay 0ms 5ms"                            => "1: the shortest delay has to be from 1ms to the longest"
  "delay 6ms 5ms"                            => "1: the shortest delay has to be from 1ms to the longest"
  "at 0s order a: 1 x, courier c\nacceptors 1" => "2: `acceptors` has to come before the first `at` line"
  "at 0s order a: 1 x, courier c\nat 0s order a: 1 x, courier c" => "2: there's already an order a"
  "at 0s order a via depot: 1 x, courier c"  => "1: expected a coordinator, but found `depot`"
  "at 0s order a via coordinator-3: 1 x, courier c" => "1: there's no node coordinator-3"
  "at 0s order a: 1 x"                       => "1: an order needs an item and a courier"
  "at 0s order a: courier c"                 => "1: an order needs an item and a courier"
  "at 0s order a: 0 x, courier c"            => "1: expected a count from 1 to 2^56, but found `0`"
  "at 0s order a: 1 x, 2 x, courier c"       => "1: x is in the basket twice"
  "at 0s order a: 1 x, courier c, courier d" => "1: an order has one courier at most"
  "retry 3"                                  => "1: expected `retry COUNT WAIT`"
  "retry 3 1s 2s"                            => "1: expected `retry COUNT WAIT`"
  "retry 0 1s"                               => "1: expected a count from 1 to 10, but found `0`"
  "item milk 1\nretry 11 100ms"              => "2: expected a count from 1 to 10, but found `11`"
  "retry 1 1s\nretry 1 1s"                   => "2: `retry` is set twice"
  "at 0s crash depot\nretry 1 1s"            => "2: `retry` has to come before the first `at` line"
}

expect parse("retry 1 1ms").retry == Retry { count: 1, wait: 1 }
expect parse("retry 10 1h").retry == Retry { count: 10, wait: 3_600_000 }

test "a retry's wait is from 1ms to 1h, in whole milliseconds" {
  word = each("0ms", "-1ms", "3600001ms", "1500us", "5", "366d")
  expect complaint("retry 1 {word}")
    == "1: expected a wait in whole milliseconds from 1ms to 1h, but found `{word}`"
}

test "a time that's negative, too fine or too far off is refused" {
  word = each("-1s", "1500us", "5", "soon", "366d", "99999999999999999999d")
  expect complaint("stop {word}").starts_with("1: expected a time")
}

test "a file whose lines end in CR alone isn't read as one long comment" {
  text = "# A shop.\ritem milk 1\rcourier ana 1\rat 0ms order alice: 1 milk, courier ana\r"
  expect complaint(text) == "1: the line has a control character"
}

// These are all of Unicode's line breaks. An editor may show what follows one on a line of its own.
test "whatever ends a line, the next statement is read or the scenario is refused" {
  first = each("", "#", "# A comment.", "seed 2", "seed 2  # A comment.")
  ending = each("\n", "\r\n", "\r", "\u{b}", "\u{c}", "\u{85}", "\u{2028}", "\u{2029}")
  plan = parse("{first}{ending}item milk 1{ending}") catch e {
    expect e.line == 1 and not ending.ends_with("\n")
    return
  }

  expect plan.stock[0] == goods("milk", 1)
}

test "a restock's stock line may come before or after it" {
  plan = parse("""
    item milk 0
    at 3s restock item milk 5
    at 2s restock coupon SAVE5 10
    at 1s restock item milk 1
    at 0s restock courier ana 2
    courier ana 1
    coupon SAVE5 1
    """)
  expect plan.stock == [goods("milk", 0), goods("ana", 1), goods("SAVE5", 1)]
  expect plan.restocks[0]
    == [Restock { name: "milk", count: 5 }, Restock { name: "milk", count: 1 }]
  expect plan.script == [
    (3000, :restock(:depot, 0)),
    (2000, :restock(:promotion, 0)),
    (1000, :restock(:depot, 1)),
    (0, :restock(:courier, 0)),
  ]
}

test "a bad restock is refused at its own line" {
  (words, message) = each(
    ("item kale 1", "there's no stock line for item kale"),
    ("coupon milk 1", "there's no stock line for coupon milk"),
    ("depot milk 1", "expected `item`, `courier` or `coupon`, but found `depot`"),
    ("item milk 0", "expected a count from 1 to 2^56, but found `0`"),
    ("item milk -1", "expected a count from 1 to 2^56, but found `-1`"),
    ("item milk", "expected `at TIME restock item|courier|coupon NAME COUNT`"),
    ("item milk 1 2", "expected `at TIME restock item|courier|coupon NAME COUNT`"),
    ("item milk 1: 2", "expected `at TIME restock item|courier|coupon NAME COUNT`"),
  )
  expect complaint("\nat 1s restock {words}\nitem milk 1") == "2: {message}"
}

test "a name's stock and restocks may add up to 2^56, and no more" {
  others = "courier milk {1 << 56}\nitem eggs {1 << 56}"
  restocks = "at 2s restock item milk {(1 << 56) - 3}\nat 1s restock item milk 2\n{others}"
  too_many = "the stock and restocks of milk add up to more than 2^56"
  expect complaint("{restocks}\nitem milk 1") == "none"
  expect complaint("{restocks}\nitem milk 2") == "2: {too_many}"
  expect complaint("{restocks}\nitem milk 4") == "1: {too_many}"
}

expect complaint("item milk 1\nat 1s restock item milk 1\nseed 2")
  == "3: `seed` has to come before the first `at` line"
