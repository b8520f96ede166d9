// Why a coordinator's steps depend on its own memory alone, which claims/locality.stet needs.
//
// A claim can't call a method that edits, so it calls one of the `after_` functions, which takes
// the step on a copy. The program never runs them.
part of checkout

// The node can't tell them apart, however the other nodes and the observer differ.
pub spec fn look_same(a: Checkout, b: Checkout, node: Node) -> Bool {
  b.has_nodes(a.acceptor_count(), a.stages.size) and remembers_same(a, b, node)
}

pub proof fn prompt_is_local(
  a: Checkout,
  b: Checkout,
  coordinator: Size,
  prompt: Prompt,
  from: Node,
) {
  require look_same(a, b, :coordinator(coordinator))
  require a.can_prompt(prompt, from)

  claim if after_prompt(a, coordinator, prompt, from) returns (next_a, sent_in_a)
      and after_prompt(b, coordinator, prompt, from) returns (next_b, sent_in_b) {
    sent_in_a == sent_in_b and look_same(next_a, next_b, :coordinator(coordinator))
  }
}

pub proof fn reply_is_local(
  a: Checkout,
  b: Checkout,
  coordinator: Size,
  from: Node,
  service: Service,
  message: Message,
) {
  require look_same(a, b, :coordinator(coordinator))
  require a.votes[Int(service)].sent.has(message) and b.votes[Int(service)].sent.has(message)

  claim if after_reply(a, coordinator, from, service, message) returns (next_a, sent_in_a)
      and after_reply(b, coordinator, from, service, message) returns (next_b, sent_in_b) {
    sent_in_a == sent_in_b and look_same(next_a, next_b, :coordinator(coordinator))
  }
}

fn after_prompt(
  take checkout: Checkout,
  coordinator: Size,
  prompt: Prompt,
  from: Node,
) -> (Checkout, List<Envelope>) {
  proved require checkout.can_prompt(prompt, from)

  outbox = checkout.prompt(coordinator, prompt, from)
  (checkout, outbox)
}

fn after_reply(
  take checkout: Checkout,
  coordinator: Size,
  from: Node,
  service: Service,
  message: Message,
) -> (Checkout, List<Envelope>) {
  proved require checkout.votes[Int(service)].sent.has(message)

  outbox = checkout.coordinator_hears(coordinator, from, service, message)
  (checkout, outbox)
}

// What `Checkout.pursue` does, given only the coordinator's memory of that vote.
fn after_pursuit(
  take own: Proposer,
  acceptors: Size,
  service: Service,
  may_outbid: Bool,
) -> (Proposer, List<Envelope>) {
  if own.learned is not none { return (own, []) }
  request = own.pursue(may_outbid)
  outbox = to_acceptors(acceptors, service, own.id, request)
  (own, outbox)
}
