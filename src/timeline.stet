// When things happened to an attempt. This is kept for the report, and no node reads it.
import ./basket { Service }
import ./mail { Node }

// A hold's times are in the order of `Service.all`.
pub data Timeline {
  placed: Int? = none,
  decided: (Int, Node)? = none,
  hold_began: [Int?; 3] = [none; 3],
  hold_ended: [Int?; 3] = [none; 3],
}

// The storefront has sent the attempt to a coordinator. Only the first time counts.
pub fn Timeline.note_placing(edit self, now: Int) {
  if @placed is none { @placed = now }
}

// A coordinator that was at work has got the outcome. Only the first one counts.
pub fn Timeline.note_decision(edit self, now: Int, coordinator: Node) {
  if @decided is none { @decided = (now, coordinator) }
}

pub fn Timeline.note_hold_began(edit self, now: Int, service: Service) {
  @hold_began[Int(service)] = now
}

pub fn Timeline.note_hold_ended(edit self, now: Int, service: Service) {
  @hold_ended[Int(service)] = now
}
