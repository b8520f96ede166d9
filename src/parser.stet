// Reads a scenario from its text. README.md describes the lines.
import time
import ./basket { Basket, Order, Restock, Service }
import ./mail { Node }
import ./scenario {
  Delay, Event, Millis, NodeCount, Percent, Retry, RetryCount, RetryWait, Scenario,
}

pub data Mistake { line: Int, message: Text }

// A mistake whose line number isn't known yet.
data Problem { message: Text }

type Parser {
  scenario: Scenario = Scenario {},
  settings: Set<Text> = Set(),  // Those that have been given.
  order_names: Set<Text> = Set(),
  restock_lines: List<(Int, Service, Restock)> = [],  // Each has its line number.
}

pub fn parse(text: Str) -> Scenario {
  var parser = Parser {}
  for index, line in text.trim_prefix("\u{feff}").lines() {
    parser.read_line(line, index + 1) catch problem {
      fail Mistake { line: index + 1, message: problem.message }
    }
  }

  parser.check_restocks()
  take parser.scenario
}

fn Parser.read_line(edit self, line: Str, line_number: Int) {
  // A comment may hold anything but a line break, which would hide the statements after it.
  statement = line.cut('#').0
  if statement.chars.any(c => c != '\t' and c.is_unsafe_to_print())
      or line.chars.any(c => c is '\r' | '\u{b}' | '\u{c}' | '\u{85}' | '\u{2028}' | '\u{2029}') {
    fail Problem { message: "the line has a control character" }
  }

  (head, parts) = statement.cut(':')
  words = head.words().list()
  match (words, parts) {
    ([], none) => {}
    (["at", at, "order", name], some(basket)) => @add_order(at, name, "coordinator-1", basket)
    (["at", at, "order", name, "via", first], some(basket)) => @add_order(at, name, first, basket)
    (["at", at, "crash", node], none) => @add_event(at, :crash(@parse_node(node)))
    (["at", at, "restart", node], none) => @add_event(at, :restart(@parse_node(node)))
    (["at", at, "cut", a, b], none) => @add_event(at, :cut(@parse_node(a), @parse_node(b)))
    (["at", at, "mend", a, b], none) => @add_event(at, :mend(@parse_node(a), @parse_node(b)))
    (["at", at, "restock", kind, name, count], none) => @add_restock(
      at,
      parse_kind(kind),
      Restock { name, count: parse_count(count, 1) },
      line_number,
    )
    (["item", name, count], none) => @add_stock(:depot, name, count)
    (["courier", name, count], none) => @add_stock(:courier, name, count)
    (["coupon", name, count], none) => @add_stock(:promotion, name, count)
    ([_, ..], none) => @set(words)
    else => fail unknown_line(words)
  }
}

fn Parser.set(edit self, words: [Str]) {
  match words {
    ["acceptors", count] => @scenario.acceptors = parse_node_count(count)
    ["coordinators", count] => @scenario.coordinators = parse_node_count(count)
    ["delay", low, high] => @scenario.weather.delay = parse_delay(low, high)
    ["loss", chance] => @scenario.weather.loss = parse_percent(chance)
    ["duplicates", chance] => @scenario.weather.duplicates = parse_percent(chance)
    ["late", chance] => @scenario.weather.late = parse_percent(chance)
    ["seed", seed] => @scenario.seed = seed.to_u64() else fail expected("a whole number", seed)
    ["stop", at] => @scenario.stop = parse_time(at)
    ["retry", count, wait] => @scenario.retry = Retry {
      count: parse_retry_count(count),
      wait: parse_retry_wait(wait),
    }
    else => fail unknown_line(words)
  }

  // The `at` lines name nodes, so they have to know how many there are.
  if not @scenario.script.is_empty() {
    fail Problem { message: "`{words[0]}` has to come before the first `at` line" }
  }

  if not @settings.add(words[0]) { fail Problem { message: "`{words[0]}` is set twice" } }
}

fn Parser.add_stock(edit self, service: Service, name: Str, count: Str) {
  if name.has(',') { fail expected("a name without a comma", name) }
  edit stock = @scenario.stock[Int(service)]
  if stock.has(name) { fail Problem { message: "{name} is listed twice" } }
  stock[name] = parse_count(count, 0)
}

fn Parser.add_restock(edit self, at: Str, service: Service, restock: Restock, line_number: Int) {
  @add_event(at, :restock(service, @scenario.restocks[Int(service)].size))
  @scenario.restocks[Int(service)].push(restock)
  @restock_lines.push((line_number, service, restock))
}

// This waits for the end of the scenario, since a stock line may come after its restocks.
fn Parser.check_restocks(self) {
  var totals = copy @scenario.stock
  for (line, service, restock) in @restock_lines {
    name = restock.name
    edit total = totals[Int(service)].get(name)
      else fail Mistake { line, message: "there's no stock line for {basket.kind(service)} {name}" }

    total = Size.of(total + restock.count) else fail Mistake {
      line,
      message: "the stock and restocks of {name} add up to more than 2^56",
    }
  }
}

fn Parser.add_order(edit self, at: Str, name: Str, first: Str, parts: Str) {
  :coordinator(first_coordinator) = @parse_node(first) else fail expected("a coordinator", first)
  if not @order_names.add(name) { fail Problem { message: "there's already an order {name}" } }
  @add_event(at, :place(@scenario.orders.size))
  @scenario.orders.push(Order { name, basket: parse_basket(parts), first_coordinator })
}

fn Parser.add_event(edit self, at: Str, event: Event) {
  @scenario.script.push((parse_time(at), event))
}

fn Parser.parse_node(self, word: Str) -> Node {
  if word == "storefront" { return :storefront }
  if Service.from_name(word) is some(service) { return :service(service) }
  (kind, digits) = word.cut('-')
  match (kind, digits?.parse_digits(10)) {
    ("coordinator", some(n)) if 1 <= n <= @scenario.coordinators => :coordinator(n - 1)
    ("acceptor", some(n)) if 1 <= n <= @scenario.acceptors => :acceptor(n - 1)
    else => fail Problem { message: "there's no node {word}" }
  }
}

fn parse_basket(parts: Str) -> Basket {
  var items = basket.Goods(), couriers = basket.Goods(), coupons = basket.Goods()
  for part in parts.split(',') {
    match part.words().list() {
      ["courier", name] if couriers.is_empty() => couriers[name] = 1
      ["coupon", name] if coupons.is_empty() => coupons[name] = 1
      ["courier" | "coupon", _] => fail Problem {
        message: "an order has one {part.words().list()[0]} at most",
      }
      [_, name] if items.has(name) => fail Problem { message: "{name} is in the basket twice" }
      [count, name] => items[name] = parse_count(count, 1)
      else => fail expected("`COUNT ITEM`, `courier NAME` or `coupon NAME`", part.trim())
    }
  }

  if items.is_empty() or couriers.is_empty() {
    fail Problem { message: "an order needs an item and a courier" }
  }

  [items, couriers, coupons]
}

fn parse_kind(word: Str) -> Service {
  for service in Service.all {
    if basket.kind(service) == word { return service }
  }

  fail expected("`item`, `courier` or `coupon`", word)
}

fn parse_count(word: Str, least: Int) -> Size {
  if word.parse_digits(10) is some(n) and n >= least and Size.of(n) is some(count) { return count }
  fail expected("a count from {least} to 2^56", word)
}

fn parse_node_count(word: Str) -> NodeCount {
  if word.parse_digits(10) is some(n) and NodeCount.of(n) is some(count) { return count }
  fail expected("a count from 1 to 65535", word)
}

fn parse_percent(word: Str) -> Percent {
  if word.strip_suffix("%")?.parse_digits(10) is some(n) and Percent.of(n) is some(chance) {
    return chance
  }

  fail expected("a whole percentage from 0% to 100%", word)
}

fn parse_time(word: Str) -> Millis {
  problem = expected("a time in whole milliseconds, such as 40ms or 1.5s, of at most 365d", word)
  duration = time.parse_duration(word) else fail problem
  if duration != Duration.from_ms(duration.ms()) { fail problem }
  Millis.of(duration.ms()) else fail problem
}

fn parse_delay(shortest: Str, longest: Str) -> Delay {
  (low, high) = (parse_time(shortest), parse_time(longest))
  if not 1 <= low <= high {
    fail Problem { message: "the shortest delay has to be from 1ms to the longest" }
  }

  Delay { low, high }
}

fn parse_retry_count(word: Str) -> RetryCount {
  if word.parse_digits(10) is some(n) and RetryCount.of(n) is some(count) { return count }
  fail expected("a count from 1 to 10", word)
}

fn parse_retry_wait(word: Str) -> RetryWait {
  problem = expected("a wait in whole milliseconds from 1ms to 1h", word)
  millis = parse_time(word) catch _ { fail problem }
  RetryWait.of(millis) else fail problem
}

fn expected(what: Str, found: Str) -> Problem {
  Problem { message: "expected {what}, but found `{found}`" }
}

// Says how a line that starts with this word is written.
fn unknown_line(words: [Str]) -> Problem {
  keyword = words.first() else ":"
  form: Text = match keyword {
    "acceptors" | "coordinators" => "COUNT"
    "delay" => "SHORTEST LONGEST"
    "loss" | "duplicates" | "late" => "PERCENT"
    "seed" => "NUMBER"
    "stop" => "TIME"
    "retry" => "COUNT WAIT"
    "item" | "courier" | "coupon" => "NAME COUNT"
    "at" => match words.get(2) else "" {
      "order" => "TIME order NAME [via COORDINATOR]: BASKET"
      "crash" | "restart" => "TIME {words[2]} NODE"
      "cut" | "mend" => "TIME {words[2]} NODE NODE"
      "restock" => "TIME restock item|courier|coupon NAME COUNT"
      else => "TIME order|crash|restart|cut|mend|restock ..."
    }
    else => return Problem { message: "no line starts with `{keyword}`" }
  }

  Problem { message: "expected `{keyword} {form}`" }
}
