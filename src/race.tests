// A plain model of the acceptors, for the tests that listen to a run's messages.
import ./paxos { Message, Proposal }

// Which of a vote's ballots a majority accepted first. The acceptors' replies arrive out of order,
// so this goes by the requests that reach them. Each accepts any ballot, unless it has seen a later
// one.
pub data Race {
  latest_seen: Map<Size, (Size, Size)> = Map(),
  backers: Map<Proposal, Set<Size>> = Map(),
  winner: Proposal? = none,
}

pub fn Race.note_request(edit self, acceptor: Size, request: Message, acceptors: Int) {
  :prepare(ballot) | :propose(Proposal { ballot, .. }) = request else panic("it isn't a request")
  edit latest = @latest_seen.get_or_insert(acceptor, (0, 0))
  if (ballot.round, ballot.coordinator) < latest { return }
  latest = (ballot.round, ballot.coordinator)

  :propose(proposal) = request else return
  edit backers = @backers.get_or_insert(proposal, Set())
  backers.add(acceptor)
  if @winner is none and backers.size > acceptors - backers.size { @winner = proposal }
}

// What the report has to say under "chosen".
pub fn Race.wording(self) -> Text {
  Proposal { ballot, vote } = @winner else return "nothing chosen"
  via: Text = if ballot.round == 0 { "" } else { " via coordinator-{ballot.coordinator + 1}" }
  "chosen {vote.name}{via}"
}
