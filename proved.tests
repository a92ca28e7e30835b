// A law that made no calls would still be proved, so these check that each one really runs a clock.
import ./hlc { CounterOverflow, TooFarAhead }
import ./tests/helpers { at, ceiling, new_clock, stamp, top, under_ceiling }

const max_ahead = 100us
const reserve = 200us

fn event(micros: Int, action: Action<Text>) -> Event<Text> { Event { now: at(micros), action } }

const history: List<Event<Text>> = [
  event(10, :tick),
  event(10, :receive(stamp(50, 7, "peer"))),
  event(10, :receive(stamp(111, 0, "peer"))),  // It's too far ahead.
  event(0, :restart),
  event(0, :tick),
  event(0, :restore(stamp(60, 3, "peer"))),
  event(0, :tick),
]

fn stamps_of_history(node: Str) -> List<Stamp<Text>> {
  [stamp(10, 0, node), stamp(50, 8, node), stamp(50, 9, node), stamp(60, 4, node)]
}

test "the laws about order are given every stamp of a history" {
  var one = new_clock(max_ahead), other = new_clock(max_ahead, "other")
  expect stamps_increase(edit one, history) == stamps_of_history("me")

  one = new_clock(max_ahead)
  expect nodes_never_collide(edit one, history, edit other, history)
    == (stamps_of_history("me"), stamps_of_history("other"))
}

test "the law about causes receives the cause first" {
  var clock = new_clock(max_ahead)
  effects = effects_follow_causes(edit clock, stamp(70, 0, "peer"), at(10), history)
  expect effects == [stamp(70, 2), stamp(70, 3), stamp(70, 4), stamp(70, 5)]
  expect effects_follow_causes(edit clock, stamp(111, 0, "peer"), at(10), []) fails TooFarAhead {
    ..,
  }
}

test "the law about the limit is given the stamp that follows a history" {
  expect stamps_stay_near(max_ahead, "me", history, event(10, :tick), at(10)) == stamp(60, 5)
}

test "the law about jamming receives the peer's stamp, and then ticks" {
  var clock = new_clock(max_ahead)
  peer = stamp(100, top - 1, "peer")
  expect peers_jam_only_at_edge(edit clock, peer, at(0), at(0)) fails CounterOverflow {
    time: at(100),
  }

  peers_jam_only_at_edge(edit clock, peer, at(0), at(101))
  expect clock.last == stamp(101, 0)

  peers_jam_only_at_edge(edit clock, stamp(181, top - 1, "peer"), at(101), at(101))
  expect clock.last == stamp(182, 0)
}

fn step(micros: Int, action: CeilingAction<Text>) -> CeilingEvent<Text> {
  CeilingEvent { now: at(micros), action }
}

const crashes: List<CeilingEvent<Text>> = [
  step(10, :confirm(ceiling(60))),  // It hasn't been saved.
  step(10, :tick),
  step(10, :save(ceiling(60))),
  step(10, :confirm(ceiling(60))),
  step(10, :tick),
  step(10, :receive(stamp(50, 7, "peer"))),
  step(10, :restart),
  step(10, :tick),  // The restart lost the confirmation.
  step(10, :save(ceiling(70))),
  step(10, :save(ceiling(65))),
  step(80, :crash),
  step(80, :save(ceiling(90))),
  step(80, :confirm(ceiling(90))),
  step(0, :tick),
]

test "the law about crashes is given every stamp of a history, with its cause" {
  expect crashes_keep_order(new_clock(max_ahead), reserve, crashes)
    == [(stamp(10, 0), none), (stamp(50, 8), stamp(50, 7, "peer")), (stamp(71, 0), none)]
}

fn answer_after_crashes(event: CeilingEvent<Text>) -> Answer<Text> {
  crashes_add_no_drift("me", max_ahead, reserve, crashes, event, bound: at(95))
}

test "the law about drift is given the stamp or the offer that follows a history" {
  expect answer_after_crashes(step(0, :tick)) == :issued(stamp(71, 1))
  expect answer_after_crashes(step(80, :ask)) == :offered(ceiling(280))
  expect answer_after_crashes(step(95, :tick)) == :offered(ceiling(295))
  expect answer_after_crashes(step(95, :receive(stamp(195, 0, "peer")))) == :offered(ceiling(395))
}

test "the law that compares the two clocks makes its call on both" {
  var plain = new_clock(max_ahead)
  var clock = under_ceiling(new_clock(max_ahead), confirmed: 60, reserve)
  expect ceilings_change_no_stamp(edit plain, edit clock, stamp(50, 7, "peer"), at(10))
    == (stamp(50, 8), stamp(50, 8))
  expect ceilings_change_no_stamp(edit plain, edit clock, none, at(61)) == (stamp(61, 0), none)
}

test "the laws about offers get one, and make their calls" {
  var clock = under_ceiling(new_clock(max_ahead), confirmed: 60, reserve)
  offers_are_enough(edit clock, stamp(70, 7, "peer"), at(10))
  expect clock.last == stamp(70, 8) and clock.ceiling == ceiling(270)
  expect asking_is_enough(edit clock, none, at(170)) == stamp(170, 0)

  var machine = Machine { clock, saved: none }
  expect offers_exceed_confirmed(edit machine, step(270, :ask)) == :offered(ceiling(470))
}
