// A hybrid logical clock, which puts the events of several machines in an order that keeps causes
// before their effects, and stays close to physical time.

pub module

must not panic

// Stamps are ordered by time, then by counter, and then by node, so the fields have to stay in this
// order. A cause sorts before its effects, but a stamp that sorts first needn't be a cause.
pub data Stamp<Node: Ordered + Copy + Owned> { time: Moment, counter: u32, node: Node }

Stamp is Ordered

// The text is for people to read, and doesn't sort as stamps do.
pub Stamp<Node: Ordered + Copy + Owned + Shown> is Shown {
  fn text(self) -> Text { "{@time}#{@counter}@{@node}" }
}
