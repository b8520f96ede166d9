// Delivers the mail between acceptors and coordinators until there's none, and returns the rest.
fn Checkout.pump(edit self, from: Node, mail: [Envelope]) -> List<Envelope> {
  var rest = List<Envelope>()
  for envelope in mail {
    replies = match (envelope.to, envelope.body) {
      (:acceptor(id), :vote(service, asker, message)) =>
        @acceptor_hears(id, service, asker, message)
      (:coordinator(id), :vote(service, _, message)) =>
        @coordinator_hears(id, from, service, message)
      else => {
        rest.push(envelope)
        continue
      }
    }

    rest.append(@pump(envelope.to, replies))
  }

  rest
}

// Coordinator 0 hears this service's vote.
fn Checkout.vote(edit self, service: Service, vote: Vote) -> List<Envelope> {
  mail = @cast(service, vote, 0)
  @pump(:service(service), mail)
}

fn Checkout.ask(edit self, id: Size) -> List<Envelope> {
  mail = @prompt(id, :asked, :service(:depot))
  @pump(:coordinator(id), mail)
}

fn announcement(outcome: Outcome) -> List<Envelope> {
  listeners: List<Node> = [:service(:depot), :service(:courier), :service(:promotion), :storefront]
  listeners.map(to => Envelope { to, body: :decided(outcome) })
}

fn placed() -> Checkout {
  var checkout = Checkout.new(3, 2)
  _ = checkout.prompt(0, :placed, :storefront)
  checkout
}

test "the outcome goes out after the last vote, and only three yeses commit" {
  (depot, courier, promotion) = (each(Vote.all), each(Vote.all), each(Vote.all))
  outcome: Outcome = if [depot, courier, promotion].has(:no) { :aborted } else { :committed }
  var checkout = placed()
  expect checkout.vote(:depot, depot).is_empty() and checkout.vote(:courier, courier).is_empty()
  expect checkout.vote(:promotion, promotion) == announcement(outcome)
  expect checkout.ask(0) == [Envelope { to: :service(:depot), body: :decided(outcome) }]
}

test "only a service whose vote is missing is reminded" {
  var checkout = placed()
  _ = checkout.vote(:depot, :yes)
  _ = checkout.vote(:promotion, :yes)
  expect checkout.prompt(0, :timed_out, :coordinator(0))
    == [Envelope { to: :service(:courier), body: :check(0) }]
}

test "a replacement commits if all three voted yes, and aborts if one vote is missing" {
  (voters, outcome) = each((3, Outcome.committed), (2, Outcome.aborted))
  var checkout = placed()
  checkout.crash(0)
  for service in Service.all[..voters] { expect checkout.vote(service, :yes).is_empty() }

  // The first coordinator does just as well, though replies reached it while it was idle.
  expect checkout.ask(each(0, 1)) == announcement(outcome)
}

test "a coordinator that's pressing goes back to probing when it hears that it's outbid" {
  var checkout = Checkout.new(1, 2)

  // Its first ballots are promised, but their proposals are lost.
  for request in checkout.prompt(0, :asked, :service(:depot)) {
    :vote(service, _, prepare) = request.body else panic("it asks the acceptor")
    [reply] = checkout.acceptor_hears(0, service, 0, prepare) else panic("the acceptor answers")
    :vote(_, _, promise) = reply.body else panic("it's a promise")
    _ = checkout.coordinator_hears(0, :acceptor(0), service, promise)
  }

  proposals = checkout.prompt(0, :timed_out, :coordinator(0))
  expect checkout.stages[0] == :pressing(64)

  // A rival settles the votes, so the acceptor refuses one of those proposals when it does arrive.
  expect checkout.ask(1) == announcement(:aborted)
  expect checkout.pump(:coordinator(0), [proposals[each(0..3)]]).is_empty()
  expect checkout.prompt(0, :timed_out, :coordinator(0)) == proposals
  expect checkout.stages[0] == :probing(Set())
}
