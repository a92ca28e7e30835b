// Compares a clock that crashes under a ceiling with a model.
import hlc { CounterOverflow, HybridClock, Stamp, TooFarAhead }
import hlc/ceilings { Ceiling, CeilingClock, NeedsCeiling }
import ./helpers { EdgeCounter, at, ceiling, top }

const max_ahead = 3us

// The ranges are small, so that stamps at the limit and at the ceiling are common.
type Offset = Int where -4 <= it <= 8
type ShortReserve = Int where 0 <= it <= 5

// `save` and `confirm` are separate steps, so that a crash can come between them.
type Action = tick | hear(Offset, EdgeCounter) | ask | save(u8) | confirm(u8) | renew | crash

data Step { now: Offset, action: Action }

type Outcome = issued(Stamp<Int>) | too_far_ahead | overflow | needs(Int)

// The model keeps all that has happened since the last crash, in microseconds, and searches it.
data Model {
  reserve: Int,
  recovered_from: Int? = none,
  confirmed: List<Int> = [],
  stamps: List<Stamp<Int>> = [],
}

fn Model.time_for(self, causes: [Stamp<Int>], now: Int) -> Int {
  var times = causes.map(cause => cause.time.micros())
  if @recovered_from is some(old_ceiling) { times.push(old_ceiling + 1) }
  max(now, times.max() else now)
}

fn crosses_limit(from: Int, now: Int) -> Bool { from - now <= max_ahead.micros() < from + 1 - now }

fn Model.offer(self, now: Int) -> Int? {
  var time = @time_for(@stamps, now)
  is_full = @stamps.any(stamp => stamp.time == at(time) and stamp.counter == top)
  if is_full and not crosses_limit(time, now) { time += 1 }

  offer = time + @reserve
  is_early = @confirmed.any(each => 2 * (each - time) > @reserve)
  if is_early or @confirmed.any(each => each >= offer) { none } else { offer }
}

fn Model.outcome(self, peer: Stamp<Int>?, now: Int) -> Outcome {
  var causes = copy @stamps
  if peer is some(received) {
    if received.time > at(now) + max_ahead { return :too_far_ahead }
    causes.push(received)
  }

  var time = @time_for(causes, now)
  used = causes.filter(cause => cause.time == at(time)).map(cause => Int(cause.counter))
  var counter = (used.max() else -1) + 1
  if counter > top {
    if crosses_limit(time, now) { return :overflow }
    time += 1
    counter = 0
  }

  if @confirmed.all(each => each < time) { return :needs(time + @reserve) }
  :issued(Stamp { time: at(time), counter: u32(counter), node: 0 })
}

fn actual(edit clock: CeilingClock<Int>, peer: Stamp<Int>?, now: Moment) -> Outcome {
  stamp = (if peer is some(received) {
    clock.receive(received, now)
  } else {
    clock.tick(now)
  }) catch e {
    return match e {
      TooFarAhead(_) => :too_far_ahead
      CounterOverflow(_) => :overflow
      NeedsCeiling(refusal) => :needs(refusal.offer.time.micros())
    }
  }

  :issued(stamp)
}

fn pick_from(times: [Int], pick: u8) -> Int? {
  if times.is_empty() { none } else { times[Int(pick) % times.size] }
}

test "a clock matches a model, and never goes back, as times jump and it crashes" (
  reserve: ShortReserve,
  steps: List<Step>,
) {
  span = reserve * 1us
  var clock = CeilingClock<Int>.new(HybridClock<Int>.new(0, max_ahead), span)
  var model = Model { reserve }
  var offered = List<Int>(), saved = List<Int>(), used = List<Stamp<Int>>()
  for index, step in steps {
    now = index + step.now  // It drifts forwards, so that there can be several recoveries.
    expect clock.offer(at(now)) == model.offer(now).map(ceiling)

    peer: Stamp<Int>? = match step.action {
      :tick => none
      :hear(ahead, counter) => Stamp<Int> { time: at(now + ahead), counter, node: 9 }
      :ask => {
        offered.push(model.offer(now) else continue)
        continue
      }
      :save(pick) => {
        saved.push(pick_from(offered, pick) else continue)
        continue
      }
      :confirm(pick) => {
        time = pick_from(saved, pick) else continue
        model.confirmed.push(time)
        clock.confirm(ceiling(time))
        continue
      }
      :renew => {  // It asks, saves and confirms, and then has an event.
        if model.offer(now) is some(offer) {
          saved.push(offer)
          model.confirmed.push(offer)
          clock.confirm(ceiling(offer))
        }

        none
      }
      :crash => {
        greatest = saved.max() else continue
        clock = CeilingClock<Int>.recover(0, max_ahead, span, ceiling(greatest), at(now)) catch _ {
          expect now <= greatest
          continue
        }

        expect now > greatest
        model = Model { reserve, recovered_from: greatest, confirmed: [greatest] }
        continue
      }
    }

    outcome = actual(edit clock, peer, at(now))
    expect outcome == model.outcome(peer, now)
    if outcome is :needs(offer) { offered.push(offer) }
    if outcome is :issued(stamp) {
      if peer is some(received) { used.push(received) }
      expect used.all(earlier => earlier < stamp)
      used.push(stamp)
      model.stamps.push(stamp)
    }
  }
}
