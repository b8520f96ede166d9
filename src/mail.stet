// The nodes, and what they send to each other.
import ./basket { Outcome, Service }
import ./paxos { Message }

pub type Node =
  | storefront  // It places the customers' orders, and waits for their outcomes.
  | coordinator(Size)
  | acceptor(Size)
  | service(Service)

// People count coordinators and acceptors from 1.
pub fn Node.label(self) -> Text {
  match self {
    :storefront => "storefront"
    :coordinator(id) => "coordinator-{id + 1}"
    :acceptor(id) => "acceptor-{id + 1}"
    :service(service) => service.name
  }
}

// An attempt's number stands for its basket, so `place` and `check` don't repeat that.
pub type Body =
  | place  // The storefront gives the attempt to a coordinator.
  | check(coordinator: Size)  // A coordinator asks a service for its vote.
  | ask  // A service or a coordinator that's tired of waiting asks a coordinator for the outcome.
  | vote(Service, coordinator: Size, Message)  // The acceptors reply to that coordinator.
  | decided(Outcome)
  | sold_out  // A service tells the storefront that it's no use placing the order again.

pub data Envelope { to: Node, body: Body }

// Whether this mail tells the node the outcome.
pub spec fn tells(mail: [Envelope], node: Node, outcome: Outcome) -> Bool {
  mail.has(Envelope { to: node, body: :decided(outcome) })
}

// Whether it tells everyone who waits for the outcome.
pub spec fn announces(mail: [Envelope], outcome: Outcome) -> Bool {
  tells(mail, :storefront, outcome)
    and tells(mail, :service(:depot), outcome)
    and tells(mail, :service(:courier), outcome)
    and tells(mail, :service(:promotion), outcome)
}

pub spec fn tells_coordinators(mail: [Envelope], ids: [Size], outcome: Outcome) -> Bool {
  every id in ids { tells(mail, :coordinator(id), outcome) }
}

// Whether it asks anyone for the outcome.
pub spec fn has_question(mail: [Envelope]) -> Bool {
  any envelope in mail { envelope.body is :ask }
}

// Whether it asks every coordinator but this one.
pub spec fn asks_others(mail: [Envelope], me: Size, coordinators: Size) -> Bool {
  every id in 0..coordinators {
    id == me or mail.has(Envelope { to: :coordinator(id), body: :ask })
  }
}
