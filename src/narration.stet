// Words one step of a run, for --trace.
import ./mail { Body }
import ./network { Fate }
import ./paxos { Ballot, Message, Proposal }
import ./simulation { Simulation, Step }

// Describes the step that `run` has just taken.
pub fn line(run: Simulation, step: Step) -> Text {
  nodes = run.cluster
  what: Text = match step {
    :scripted(:place(attempt)) | :retry_due(attempt) => if run.timelines[attempt].placed is none {
      "{nodes.label(attempt)}: due, but the storefront is down"
    } else {
      "{nodes.label(attempt)}: placed"
    }
    :scripted(:crash(node)) => "{node.label()} crashes"
    :scripted(:restart(node)) => "{node.label()} restarts"
    :scripted(:cut(a, b)) => "the link between {a.label()} and {b.label()} is cut"
    :scripted(:mend(a, b)) => "the link between {a.label()} and {b.label()} is mended"
    :scripted(:restock(service, number)) => {
      restock = run.plan.restocks[Int(service)][number]
      "{service.name} restocks {restock.name} by {restock.count}"
    }
    :timed_out(attempt, node) => "{nodes.label(attempt)}: {node.label()} times out"
    :arrived(parcel, fate) => {
      route = "{parcel.from.label()} -> {parcel.envelope.to.label()}"
      "{nodes.label(parcel.attempt)}: {route}: {describe_body(parcel.envelope.body)}{remark(fate)}"
    }
  }

  time = "{run.now}ms"
  "{time.pad_start(8)}  {what}\n"
}

table remark(fate: Fate) -> Str {
  :delivered => ""
  :lost      => " (lost)"
  :link_cut  => " (lost: the link is cut)"
  :node_down => " (lost: the node is down)"
}

fn describe_body(body: Body) -> Text {
  match body {
    :place => "here is an order"
    :check(_) => "check your part and vote"
    :ask => "what is the outcome?"
    :vote(service, _, message) => "{service.name}'s vote: {describe_message(message)}"
    :decided(outcome) => outcome.name
    :sold_out => "sold out"
  }
}

fn describe_message(message: Message) -> Text {
  match message {
    :prepare(ballot) => "prepare {describe_ballot(ballot)}"
    :promise(promise) => {
      last: Text = if promise.last is some(proposal) {
        describe_proposal(proposal)
      } else {
        "nothing"
      }

      "promised {describe_ballot(promise.ballot)}, having accepted {last}"
    }
    :propose(proposal) => "propose {describe_proposal(proposal)}"
    :accepted(_, proposal) => "accepted {describe_proposal(proposal)}"
    :refused(promised) => "refused, having promised {describe_ballot(promised)}"
  }
}

fn describe_proposal(proposal: Proposal) -> Text {
  "{proposal.vote.name} in {describe_ballot(proposal.ballot)}"
}

// Ballot 3.2 is coordinator-2's in round 3.
fn describe_ballot(ballot: Ballot) -> Text {
  if ballot == paxos.own_ballot {
    "ballot 0"
  } else {
    "ballot {ballot.round}.{ballot.coordinator + 1}"
  }
}

expect describe_message(:refused(Ballot { round: 3, coordinator: 1 }))
  == "refused, having promised ballot 3.2"
