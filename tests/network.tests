// Tests of several clocks or tasks together, which use the package as its users do.
import hlc { CounterOverflow, HybridClock, Stamp, TooFarAhead }
import tasks
import ./helpers { EdgeCounter, at, top }

const max_ahead = 3us

// The ranges are small, so that ties and stamps at the limit are common.
type Node = Int where 0 <= it <= 2
type Micros = Int where -4 <= it <= 4

// A stranger's counter is near one end of the range, and a busy stranger's may be anywhere.
type Action =
  | tick
  | hear(u8)
  | hear_stranger(Micros, EdgeCounter)
  | hear_busy_stranger(Micros, u32)
  | restart
  | restore

data Step { node: Node, now: Micros, action: Action }

type Outcome = issued(Stamp<Int>) | too_far_ahead | overflow

// The model keeps every stamp that its node has issued, accepted or resumed from, and searches them
// all.
fn expected(node: Int, history: [Stamp<Int>], peer: Stamp<Int>?, now: Moment) -> Outcome {
  var causes = copy history
  if peer is some(received) {
    if received.time > now + max_ahead { return :too_far_ahead }
    causes.push(received)
  }

  time = max(now, causes.map(cause => cause.time).max() else now)
  used = causes.filter(cause => cause.time == time).map(cause => Int(cause.counter))
  counter = (used.max() else -1) + 1
  if counter <= top { return :issued(Stamp { time, counter: u32(counter), node }) }

  crosses_limit = time - now <= max_ahead and time + 1us - now > max_ahead
  if crosses_limit { :overflow } else { :issued(Stamp { time: time + 1us, counter: 0, node }) }
}

fn actual(edit clock: HybridClock<Int>, peer: Stamp<Int>?, now: Moment) -> Outcome {
  stamp = (if peer is some(received) {
    clock.receive(received, now)
  } else {
    clock.tick(now)
  }) catch e {
    return match e {
      TooFarAhead(_) => :too_far_ahead
      CounterOverflow(_) => :overflow
    }
  }

  :issued(stamp)
}

test "three clocks match a model as times jump, messages repeat and nodes restart" (
  steps: List<Step>,
) {
  var clocks = List.filled_by(3, node => HybridClock<Int>.new(node, max_ahead))
  var histories = List.filled(3, List<Stamp<Int>>()), sent = List<Stamp<Int>>()
  for step in steps {
    edit clock = clocks[step.node]
    edit history = histories[step.node]
    peer: Stamp<Int>? = match step.action {
      :tick => none
      :hear(pick) => if sent.is_empty() { none } else { sent[Int(pick) % sent.size] }
      :hear_stranger(time, counter) => Stamp<Int> { time: at(time), counter, node: 9 }
      :hear_busy_stranger(time, counter) => Stamp<Int> { time: at(time), counter, node: 9 }
      :restart => {
        if clock.last is some(saved) {
          clock = HybridClock<Int>.resume(step.node, max_ahead, saved)
        }

        continue
      }
      :restore => {  // As from a log that all three nodes write to.
        saved = sent.max() else continue
        clock = HybridClock<Int>.resume(step.node, max_ahead, saved)
        history.push(saved)
        continue
      }
    }

    outcome = actual(edit clock, peer, at(step.now))
    expect outcome == expected(step.node, history, peer, at(step.now))
    if outcome is :issued(stamp) {
      expect not sent.has(stamp)
      if peer is some(received) { history.push(received) }
      history.push(stamp)
      sent.push(stamp)
    }
  }
}

shared port Stamps = HybridClock<Int> { tick, receive }

test "tasks that share a clock get different stamps, though they bring stale times"
    with Stamps = HybridClock<Int>.new(0, max_ahead) {
  simulate(() => {
    stamps = tasks.map([3ms, 0ms, 1ms, 1ms], delay => {
      now = Clock.now()
      _ = tasks.sleep(delay)  // Nothing cancels it.
      Stamps.tick(now)
    })

    expect Set.of(stamps).size == 4
  })
}

test "tasks that tick and receive on one clock get different stamps, each after its cause"
    with Stamps = HybridClock<Int>.new(0, max_ahead) {
  simulate(only: [], () => {
    peer = Stamp<Int> { time: at(3), counter: 7, node: 9 }
    stamps = tasks.map_index(4, task => {
      _ = tasks.sleep(1ms)  // Nothing cancels it.
      if task < 2 { Stamps.receive(peer, at(task)) } else { Stamps.tick(at(task)) }
    })

    expect Set.of(stamps).size == 4
    expect stamps[0] > peer and stamps[1] > peer
  })
}

const nearly_full = Stamp<Int> { time: Moment.epoch(), counter: top - 2, node: 0 }

test "tasks that compete for the last two counter values get one each, and the rest move on"
    with Stamps = HybridClock<Int>.resume(0, max_ahead, nearly_full) {
  stamps = tasks.map_index(4, _ => Stamps.tick(at(0))).sorted()
  expect stamps.map(stamp => (stamp.time.micros(), stamp.counter))
    == [(0, top - 1), (0, top), (1, 0), (1, 1)]
}

test "tasks that compete for the last two counter values at the limit get one each, and no more"
    with Stamps = HybridClock<Int>.resume(0, max_ahead, nearly_full) {
  counters = tasks.map_index(4, _ => some(Stamps.tick(at(-3)).counter catch _ { return none }))
  expect counters.filter_map(counter => counter).sorted() == [top - 1, top]
}
