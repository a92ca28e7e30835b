// Compares three plain clocks, which exchange stamps and restart, with a model.
import hlc { CounterOverflow, HybridClock, Stamp, TooFarAhead }
import ./helpers { EdgeCounter, at, top }

const max_ahead = 3us

// The ranges are small, so that ties and stamps at the limit are common.
type Node = Int where 0 <= it <= 2
type Micros = Int where -4 <= it <= 4

// A stranger's counter is near one end of the range, and a busy stranger's may be anywhere.
type Action =
  | tick
  | hear(u8)
  | hear_stranger(Micros, EdgeCounter)
  | hear_busy_stranger(Micros, u32)
  | restart
  | restore

data Step { node: Node, now: Micros, action: Action }

type Outcome = issued(Stamp<Int>) | too_far_ahead | overflow

// The model keeps every stamp that its node has issued, accepted or resumed from, and searches them
// all.
fn expected(node: Int, history: [Stamp<Int>], peer: Stamp<Int>?, now: Moment) -> Outcome {
  var causes = copy history
  if peer is some(received) {
    if received.time > now + max_ahead { return :too_far_ahead }
    causes.push(received)
  }

  time = max(now, causes.map(cause => cause.time).max() else now)
  used = causes.filter(cause => cause.time == time).map(cause => Int(cause.counter))
  counter = (used.max() else -1) + 1
  if counter <= top { return :issued(Stamp { time, counter: u32(counter), node }) }

  crosses_limit = time - now <= max_ahead and time + 1us - now > max_ahead
  if crosses_limit { :overflow } else { :issued(Stamp { time: time + 1us, counter: 0, node }) }
}

fn actual(edit clock: HybridClock<Int>, peer: Stamp<Int>?, now: Moment) -> Outcome {
  stamp = (if peer is some(received) {
    clock.receive(received, now)
  } else {
    clock.tick(now)
  }) catch e {
    return match e {
      TooFarAhead(_) => :too_far_ahead
      CounterOverflow(_) => :overflow
    }
  }

  :issued(stamp)
}

test "three clocks match a model as times jump, messages repeat and nodes restart" (
  steps: List<Step>,
) {
  var clocks = List.filled_by(3, node => HybridClock<Int>.new(node, max_ahead))
  var histories = List.filled(3, List<Stamp<Int>>()), sent = List<Stamp<Int>>()
  for step in steps {
    edit clock = clocks[step.node]
    edit history = histories[step.node]
    peer: Stamp<Int>? = match step.action {
      :tick => none
      :hear(pick) => if sent.is_empty() { none } else { sent[Int(pick) % sent.size] }
      :hear_stranger(time, counter) => Stamp<Int> { time: at(time), counter, node: 9 }
      :hear_busy_stranger(time, counter) => Stamp<Int> { time: at(time), counter, node: 9 }
      :restart => {
        if clock.last is some(saved) {
          clock = HybridClock<Int>.resume(step.node, max_ahead, saved)
        }

        continue
      }
      :restore => {  // As from a log that all three nodes write to.
        saved = sent.max() else continue
        clock = HybridClock<Int>.resume(step.node, max_ahead, saved)
        history.push(saved)
        continue
      }
    }

    outcome = actual(edit clock, peer, at(step.now))
    expect outcome == expected(step.node, history, peer, at(step.now))
    if outcome is :issued(stamp) {
      expect not sent.has(stamp)
      if peer is some(received) { history.push(received) }
      history.push(stamp)
      sent.push(stamp)
    }
  }
}
