// What the links between the nodes do to a message: whether it gets through, how often and when.
import random { Rng }
import ./mail { Envelope, Node }
import ./scenario { Percent, Weather }

// A message on its way.
pub data Parcel { attempt: Size, from: Node, envelope: Envelope }
pub type Fate = delivered | lost | link_cut | node_down

pub type Network {
  weather: Weather,
  cuts: Set<(Node, Node)> = Set(),  // Each is here in both directions.
}

pub fn Network.new(weather: Weather) -> Network { Network { weather } }

pub fn Network.cut(edit self, a: Node, b: Node) { @cuts.extend([(a, b), (b, a)]) }

pub fn Network.mend(edit self, a: Node, b: Node) {
  for link in [(a, b), (b, a)] { @cuts.swap_remove(link) }
}

// How many times a message that's sent now will arrive.
pub fn Network.draw_copies(self, edit rng: Rng) -> Int {
  if rolls(@weather.duplicates, edit rng) { 2 } else { 1 }
}

// A late message takes up to 100 times the longest usual delay, which outlasts several timeouts.
pub fn Network.draw_delay(self, edit rng: Rng) -> Int {
  usual = @weather.delay
  if rolls(@weather.late, edit rng) {
    rng.between(usual.high, 100 * usual.high)
  } else {
    rng.between(usual.low, usual.high)
  }
}

// Why a message that arrives now doesn't get through, or none if it does.
pub fn Network.draw_mishap(self, parcel: Parcel, edit rng: Rng) -> Fate? {
  if @cuts.has((parcel.from, parcel.envelope.to)) { return :link_cut }
  if rolls(@weather.loss, edit rng) { :lost } else { none }
}

fn rolls(chance: Percent, edit rng: Rng) -> Bool { rng.below(100) < chance }
