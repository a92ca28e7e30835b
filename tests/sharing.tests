// Tasks that share one clock.
import hlc { HybridClock, Stamp }
import tasks
import hlc/ceilings { Ceiling, CeilingClock, NeedsCeiling }
import ./helpers { at, ceiling, top }

const max_ahead = 3us

shared port Stamps = HybridClock<Int> { tick, receive }

test "tasks that share a clock get different stamps, though they bring stale times"
    with Stamps = HybridClock<Int>.new(0, max_ahead) {
  simulate(() => {
    stamps = tasks.map([3ms, 0ms, 1ms, 1ms], delay => {
      now = Clock.now()
      _ = tasks.sleep(delay)  // Nothing cancels it.
      Stamps.tick(now)
    })

    expect Set.of(stamps).size == 4
  })
}

test "tasks that tick and receive on one clock get different stamps, each after its cause"
    with Stamps = HybridClock<Int>.new(0, max_ahead) {
  simulate(only: [], () => {
    peer = Stamp<Int> { time: at(3), counter: 7, node: 9 }
    stamps = tasks.map_index(4, task => {
      _ = tasks.sleep(1ms)  // Nothing cancels it.
      if task < 2 { Stamps.receive(peer, at(task)) } else { Stamps.tick(at(task)) }
    })

    expect Set.of(stamps).size == 4
    expect stamps[0] > peer and stamps[1] > peer
  })
}

const nearly_full = Stamp<Int> { time: Moment.epoch(), counter: top - 2, node: 0 }

test "tasks that compete for the last two counter values get one each, and the rest move on"
    with Stamps = HybridClock<Int>.resume(0, max_ahead, nearly_full) {
  stamps = tasks.map_index(4, _ => Stamps.tick(at(0))).sorted()
  expect stamps.map(stamp => (stamp.time.micros(), stamp.counter))
    == [(0, top - 1), (0, top), (1, 0), (1, 1)]
}

test "tasks that compete for the last two counter values at the limit get one each, and no more"
    with Stamps = HybridClock<Int>.resume(0, max_ahead, nearly_full) {
  counters = tasks.map_index(4, _ => some(Stamps.tick(at(-3)).counter catch _ { return none }))
  expect counters.filter_map(counter => counter).sorted() == [top - 1, top]
}

shared port CeilingStamps = CeilingClock<Int> { offer, confirm, tick, receive }

// Returns a stamp, and the ceiling that had to be saved for it, if any. Other tasks run meanwhile.
fn stamp_after_saving(task: Int, peer: Stamp<Int>) -> (Stamp<Int>, Ceiling?) {
  now = at(task * 10)
  offer = CeilingStamps.offer(now)
  _ = tasks.sleep(1ms)  // Nothing cancels it.
  if offer is some(saved) { CeilingStamps.confirm(saved) }
  _ = tasks.sleep(0s)
  (if task < 2 { CeilingStamps.receive(peer, now) } else { CeilingStamps.tick(now) }, offer)
}

test "tasks that share a clock, and confirm in any order, get different stamps under its ceiling"
    with CeilingStamps = CeilingClock<Int>.new(HybridClock<Int>.new(0, max_ahead), reserve: 8us) {
  simulate(only: [], () => {
    peer = Stamp<Int> { time: at(3), counter: 7, node: 9 }
    results = tasks.map_index(4, task => stamp_after_saving(task, peer))
    stamps = results.map(((stamp, _)) => stamp)
    expect Set.of(stamps).size == 4
    expect stamps[0] > peer and stamps[1] > peer

    expect results.filter_map(((_, saved)) => saved).max() == ceiling(38)
    expect stamps.all(stamp => stamp.time <= at(38))
    expect CeilingStamps.tick(at(38)).time == at(38)
    expect CeilingStamps.tick(at(39)) fails NeedsCeiling { offer: ceiling(47) }
  })
}
