// Laws about the order of stamps.

part of proved

// Stamps sort by time, then counter, then node, and tie only if all three are the same.
pub fn stamps_sort_by_parts<Node: Ordered + Copy + Owned>(a: Stamp<Node>, b: Stamp<Node>) {
  claim if a.time != b.time {
    (a < b) == (a.time < b.time)
  } else if a.counter != b.counter {
    (a < b) == (a.counter < b.counter)
  } else {
    (a < b) == (a.node < b.node)
  }

  claim (a == b) == (a.time == b.time and a.counter == b.counter and a.node == b.node)
}

// There's only one way to sort some stamps, so nodes that have the same ones agree on their order,
// and on the greatest, which is the one to resume from.
pub fn stamps_have_one_order<Node: Ordered + Copy + Owned>(
  a: Stamp<Node>,
  b: Stamp<Node>,
  c: Stamp<Node>,
) {
  claim if a == b { not (a < b) } else { (a < b) != (b < a) }
  claim if a < b and b < c { a < c }
  claim max(a, b) >= a and max(a, b) >= b
}
