// Replicas of one setting, where the write with the latest stamp wins. Their times are made up, to
// show machines that disagree. A real program would pass Clock.now().
import hlc { HybridClock, Stamp }
import json { Json }

const max_ahead = 500ms
const noon = Moment.from_seconds(1_799_236_800)

data Write is Json { stamp: Stamp<Text>, value: Text }

type Replica { clock: HybridClock<Text>, current: Write? = none }

fn Replica.new(name: Str) -> Replica { Replica { clock: HybridClock<Text>.new(name, max_ahead) } }

// Returns the message to send to the other replicas.
fn Replica.write(edit self, value: Str, now: Moment) -> Text {
  write = Write { stamp: @clock.tick(now), value }
  Console.print("{@clock.node} writes {value} at {write.stamp}")
  @current = write
  json.encode(write)
}

fn Replica.hear(edit self, message: Str, now: Moment) {
  write = json.decode<Write>(message)

  // A refused write mustn't be applied, or it could win over writes that are made after it.
  _ = @clock.receive(write.stamp, now) catch e {
    Console.print("{@clock.node} refuses {write.value}: {e}")
    return
  }

  if @current is some(current) and current.stamp >= write.stamp { return }
  Console.print("{@clock.node} takes {write.value}")
  @current = write
}

fn main() {
  var oslo = Replica("oslo"), lima = Replica("lima"), pune = Replica("pune")

  // Lima's time is behind Oslo's, but its answer still wins.
  red = oslo.write("red", noon)
  lima.hear(red, noon - 200ms)
  blue = lima.write("blue", noon - 190ms)
  oslo.hear(blue, noon + 30ms)

  // Pune's time is a minute ahead.
  green = pune.write("green", noon + 1m)
  oslo.hear(green, noon + 40ms)

  // Oslo restarts with its time an hour behind, and carries on from its last stamp.
  saved = oslo.clock.last else panic("Oslo has issued a stamp")
  oslo.clock = HybridClock<Text>.resume("oslo", max_ahead, saved)
  gold = oslo.write("gold", noon - 1h)
  lima.hear(gold, noon - 100ms)
}
