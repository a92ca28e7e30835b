// A law that made no calls would still be proved, so these check that each one really runs a clock.
import ./hlc { CounterOverflow, TooFarAhead }

const top: u32 = 0xffff_ffff

fn at(ms: Int) -> Moment { Moment.from_ms(ms) }

fn stamp(ms: Int, counter: u32, node: Int) -> Stamp<Int> { Stamp { time: at(ms), counter, node } }

fn event(ms: Int, action: Action<Int>) -> Event<Int> { Event { now: at(ms), action } }

fn new_clock(node: Int) -> HybridClock<Int> { HybridClock<Int>.new(node, max_ahead: 100ms) }

const history: List<Event<Int>> = [
  event(10, :tick),
  event(10, :receive(stamp(50, 7, 9))),
  event(10, :receive(stamp(111, 0, 9))),  // It's too far ahead.
  event(0, :restart),
  event(0, :tick),
  event(0, :restore(stamp(60, 3, 9))),
  event(0, :tick),
]

fn stamps_of_history(node: Int) -> List<Stamp<Int>> {
  [stamp(10, 0, node), stamp(50, 8, node), stamp(50, 9, node), stamp(60, 4, node)]
}

test "the laws about order are given every stamp of a history" {
  var one = new_clock(1), other = new_clock(2)
  expect stamps_increase(edit one, history) == stamps_of_history(1)

  one = new_clock(1)
  expect nodes_never_collide(edit one, history, edit other, history)
    == (stamps_of_history(1), stamps_of_history(2))
}

test "the law about causes receives the cause first" {
  var clock = new_clock(1)
  effects = effects_follow_causes(edit clock, stamp(70, 0, 9), at(10), history)
  expect effects == [stamp(70, 2, 1), stamp(70, 3, 1), stamp(70, 4, 1), stamp(70, 5, 1)]
  expect effects_follow_causes(edit clock, stamp(111, 0, 9), at(10), []) fails TooFarAhead { .. }
}

test "the law about the limit is given the stamp that follows a history" {
  expect stamps_stay_near(100ms, 1, history, event(10, :tick), at(10)) == stamp(60, 5, 1)
}

test "the law about jamming receives the peer's stamp, and then ticks" {
  var clock = new_clock(1)
  peer = stamp(100, top - 1, 9)
  expect peers_never_jam(edit clock, peer, at(0), at(0)) fails CounterOverflow { time: at(100) }
  peers_never_jam(edit clock, peer, at(0), at(101))
  expect clock.last == stamp(101, 0, 1)

  peers_never_jam(edit clock, stamp(181, top - 1, 9), at(101), at(101))
  expect clock.last == Stamp { time: at(181) + 1us, counter: 0, node: 1 }
}

fn ceiling(ms: Int) -> Ceiling { Ceiling { time: at(ms) } }

fn step(ms: Int, action: CeilingAction<Int>) -> CeilingEvent<Int> {
  CeilingEvent { now: at(ms), action }
}

const crashes: List<CeilingEvent<Int>> = [
  step(10, :confirm(ceiling(60))),  // It hasn't been saved.
  step(10, :tick),
  step(10, :save(ceiling(60))),
  step(10, :confirm(ceiling(60))),
  step(10, :tick),
  step(10, :receive(stamp(50, 7, 9))),
  step(10, :restart),
  step(10, :tick),  // The restart lost the confirmation.
  step(10, :save(ceiling(70))),
  step(10, :save(ceiling(65))),
  step(80, :crash),
  step(80, :save(ceiling(90))),
  step(80, :confirm(ceiling(90))),
  step(0, :tick),
]

fn recovered(counter: u32) -> Stamp<Int> { Stamp { time: at(70) + 1us, counter, node: 1 } }

test "the law about crashes is given every stamp of a history, with its cause" {
  expect crashes_keep_order(new_clock(1), 200ms, crashes)
    == [(stamp(10, 0, 1), none), (stamp(50, 8, 1), stamp(50, 7, 9)), (recovered(0), none)]
}

fn answer_after_crashes(event: CeilingEvent<Int>) -> Answer<Int> {
  crashes_add_no_drift(1, max_ahead: 100ms, reserve: 200ms, crashes, event, bound: at(95))
}

test "the law about drift is given the stamp or the offer that follows a history" {
  expect answer_after_crashes(step(0, :tick)) == :issued(recovered(1))
  expect answer_after_crashes(step(80, :ask)) == :offered(ceiling(280))
  expect answer_after_crashes(step(95, :tick)) == :offered(ceiling(295))
  expect answer_after_crashes(step(95, :receive(stamp(195, 0, 9)))) == :offered(ceiling(395))
}

fn clock_under(ms: Int) -> CeilingClock<Int> {
  var clock = CeilingClock<Int>.new(new_clock(1), reserve: 200ms)
  clock.confirm(ceiling(ms))
  clock
}

test "the law that compares the two clocks makes its call on both" {
  var plain = new_clock(1), clock = clock_under(60)
  expect ceilings_change_no_stamp(edit plain, edit clock, stamp(50, 7, 9), at(10))
    == (stamp(50, 8, 1), stamp(50, 8, 1))
  expect ceilings_change_no_stamp(edit plain, edit clock, none, at(61)) == (stamp(61, 0, 1), none)
}

test "the laws about offers get one, and make their calls" {
  var clock = clock_under(60)
  offers_are_enough(edit clock, stamp(70, 7, 9), at(10))
  expect clock.last == stamp(70, 8, 1) and clock.ceiling == ceiling(270)
  expect asking_is_enough(edit clock, none, at(170)) == stamp(170, 0, 1)

  var machine = Machine { clock, saved: none }
  expect offers_only_rise(edit machine, step(270, :ask)) == :offered(ceiling(470))
}
