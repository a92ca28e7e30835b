// Each test runs the example's code as processes of one node, on a simulated machine.
import server/scenarios {
  kill, main_host, move_clock, power_loss, read_file, remove_file, run_command, start_command, wait,
  write_file,
}

// Sees each stamp that the node issues or accepts, and keeps its offers, from whichever process.
shared type Witness { stamps: List<Stamp<Text>> = [], kept: List<Ceiling> = [] }

fn Witness.keep(edit self, offer: Ceiling) { @kept.push(offer) }

fn Witness.offers(self) -> List<Ceiling> { @kept }

fn Witness.note(edit self, seen: Stamp<Text>) { @stamps.push(seen) }

fn Witness.count(self) -> Int { @stamps.size }

// Returns each stamp of the node's that isn't later than all that it had issued or accepted.
fn Witness.out_of_order(self) -> List<Stamp<Text>> {
  var found = List<Stamp<Text>>()
  for index, seen in @stamps {
    if seen.node != "lima" and @stamps[..index].any(earlier => earlier >= seen) { found.push(seen) }
  }

  found
}

shared port Seen = Witness { keep, offers, note, count, out_of_order }

with scenarios, Seen = Witness {}

// What a process does once it has started. To `hear` is to accept a stamp that's 240 ms ahead, and
// to `ask` is to keep an offer for later.
type Step = stamp | hear | sleep | hang | ask | save_oldest | save_newest

fn take_step(edit node: Node, step: Step) {
  match step {
    :stamp => Seen.note(stamp(edit node))
    :hear => {
      peer = Stamp<Text> { time: Clock.now() + 240ms, counter: 0, node: "lima" }
      reply = receive(edit node, peer)
      Seen.note(peer)
      Seen.note(reply)
    }
    :sleep => _ = tasks.sleep(900ms)
    :hang => _ = tasks.sleep(1h)
    :ask => Seen.keep(node.clock.offer(Clock.now()) else return)
    :save_oldest => raise(edit node, Seen.offers().first() else return)
    :save_newest => raise(edit node, Seen.offers().last() else return)
  }
}

fn saved_ceiling() -> Ceiling {
  json.try_decode<Ceiling>(read_file("oslo.ceiling") else "") else panic("a saved ceiling")
}

// A process whose arguments name its steps, and may include --new. Like a server, it carries on
// after a step has failed. No step of any test may lower the saved ceiling, even one that fails.
fn process() -> u8 {
  is_new = Env.args().any(arg => arg == "--new")
  var node = start(is_new) catch e { return io.report(1, "{e}") }
  var code: u8 = 0
  for word in Env.args() {
    if word == "--new" { continue }
    before = saved_ceiling()
    take_step(edit node, Step.from_name(word) else panic("a step")) catch e {
      code = io.report(1, "{e}")
    }

    expect saved_ceiling() >= before
  }

  code
}

fn in_empty_folder(scene: fn()) { scenarios.run(process, autostart: false, scene) }

test "a node that restarts stamps later than what it accepted before" {
  in_empty_folder(() => {
    expect run_command("--new stamp sleep hear").exit_code == 0
    expect run_command("stamp").exit_code == 0
    expect Seen.count() == 4 and Seen.out_of_order() == []
  })
}

test "a process waits for the one before it to exit, and then stamps later" {
  in_empty_folder(() => {
    first = start_command("--new stamp sleep hear")
    wait(50ms)
    expect Seen.count() == 1
    second = start_command("stamp")
    expect first.wait_for_exit(5s) == 0 and Seen.count() == 3
    expect second.wait_for_exit(5s) == 0 and Seen.count() == 4
    expect Seen.out_of_order() == []
  })
}

test "a process waits for as long as the one before it runs, and starts once that's killed" {
  in_empty_folder(() => {
    first = start_command("--new hear hang")
    wait(50ms)
    expect Seen.count() == 2
    second = start_command("stamp")
    expect second.wait_for_exit(1m) is none and Seen.count() == 2

    first.signal(:kill)
    expect second.wait_for_exit(5s) == 0 and Seen.count() == 3
    expect Seen.out_of_order() == []
  })
}

// The node starts with no cleaning up, and none of its stamps so far has gone back.
fn expect_to_stamp_in_order() {
  before = Seen.count()
  expect run_command("stamp").exit_code == 0 and Seen.count() == before + 1
  expect Seen.out_of_order() == []
}

type Gap = Int where 0 <= it <= 20  // In tenths of a second.

// What happens to the node from outside. `kill` picks one of the processes that were launched.
type Event = launch(Step, Step, Step) | pass(Gap) | kill(u8) | power_loss | set_time_back(Gap)
type Events = List<Event> where it.size <= 12

test "stamps stay in order however processes overlap, crash and restart" (events: Events) {
  in_empty_folder(() => {
    var launched: List<scenarios.HostProcess> = [start_command("--new stamp sleep hear")]
    wait(50ms)
    for event in events {
      match event {
        :launch(a, b, c) => launched.push(start_command("{a.name} {b.name} {c.name}"))
        :pass(gap) => wait(gap * 100ms)
        :kill(pick) => launched[Int(pick) % launched.size].signal(:kill)
        :power_loss => power_loss()
        :set_time_back(gap) => move_clock(gap * -100ms)
      }
    }

    wait(2s)
    kill()
    expect_to_stamp_in_order()
  })
}

test "stamps stay in order through any fault while processes overlap" {
  in_empty_folder(() => {
    expect run_command("--new stamp").exit_code == 0
    simulate(() => {
      both = [start_command("stamp sleep hear"), start_command("hear sleep stamp")]
      for each in both { _ = each.wait_for_exit(10s) }
    })

    power_loss()
    expect_to_stamp_in_order()
  })
}

test "with no ceiling, it refuses and says where it looked, until it's told that it's new" {
  in_empty_folder(() => {
    for _ in 0..2 {
      refusal = run_command("stamp")
      expect refusal.exit_code == 1 and Seen.count() == 0
      expect refusal.stderr.contains("found no oslo.ceiling from /here")
    }

    expect run_command("--new stamp").exit_code == 0 and Seen.count() == 1
  })
}

test "a node with a ceiling refuses to be new, and leaves that alone" {
  in_empty_folder(() => {
    expect run_command("--new stamp").exit_code == 0
    saved = read_file("oslo.ceiling") else panic("a ceiling")
    expect run_command("--new stamp").exit_code == 1 and Seen.count() == 1
    expect read_file("oslo.ceiling") == saved
    expect_to_stamp_in_order()
  })
}

test "a ceiling that the first version of the example saved still works" {
  in_empty_folder(() => {
    write_file("oslo.ceiling", `{"time":"2020-01-01T00:00:00.000Z"}`)
    expect_to_stamp_in_order()
  })
}

// What a process finds where the ceiling belongs.
type Found = nothing | intact | empty | cut_short | folder | unreadable

test "it stamps only from an intact ceiling, or as a new node with nothing in its place" {
  (found, is_new) = (each(Found.all), each(false, true))
  in_empty_folder(() => {
    saved = json.encode(Ceiling { time: Clock.now() + 1s })
    match found {
      :nothing => {}
      :intact | :unreadable => write_file("oslo.ceiling", saved)
      :empty => write_file("oslo.ceiling", "")
      :cut_short => write_file("oslo.ceiling", saved[..saved.size - 1])
      :folder => write_file("oslo.ceiling/inside", saved)
    }

    before = read_file("oslo.ceiling")
    if found is :unreadable {
      main_host().edit_disk(disk => disk.denied.push("oslo.ceiling"))
    }

    run = run_command(if is_new { "--new stamp" } else { "stamp" })
    main_host().edit_disk(disk => disk.denied.clear())

    if found == (if is_new { Found.nothing } else { Found.intact }) {
      expect run.exit_code == 0 and Seen.count() == 1
    } else {
      expect run.exit_code == 1 and Seen.count() == 0 and read_file("oslo.ceiling") == before
    }
  })
}

test "of two processes that are both told that the node is new, just one stamps" {
  in_empty_folder(() => {
    simulate(only: [], () => {
      both = [start_command("--new stamp"), start_command("--new stamp")]
      expect both.filter_map(each => each.wait_for_exit(1m)).sorted() == [0, 1]
    })

    expect Seen.count() == 1
  })
}

test "whatever stops a new node's first run, it can be new again only if it issued nothing" {
  in_empty_folder(() => {
    _ = simulate(() => run_command("--new hear"))
    power_loss()
    has_stamped = Seen.count() > 0
    if run_command("--new").exit_code == 0 { expect not has_stamped }
    expect_to_stamp_in_order()
  })
}

test "an older offer that's saved late doesn't lower the ceiling, before or after a recovery" {
  in_empty_folder(() => {
    crashing = start_command("--new ask sleep ask save_newest save_oldest hear hang")
    wait(1010ms)
    [first, second] = Seen.offers() else panic("two offers")
    expect first < second and saved_ceiling() == second and Seen.count() == 2

    crashing.signal(:kill)
    expect run_command("save_oldest").exit_code == 0 and saved_ceiling() == second
    expect_to_stamp_in_order()
  })
}

type Steps = List<Step> where it.size <= 8

fn words(steps: [Step]) -> Text { steps.map(step => step.name).join(" ") }

test "no order of saves lowers the ceiling, whichever process got the offers" (
  before: Steps,
  after: Steps,
) {
  in_empty_folder(() => {
    for arguments in ["--new ask sleep {words(before)}", words(after)] {
      running = start_command(arguments)
      if running.wait_for_exit(10s) is some(code) { expect code == 0 } else { kill() }
    }

    expect_to_stamp_in_order()
  })
}

// A save that fails may still have replaced the file, and that may not be on the disk yet.
test "after a save that fails, no other lowers the ceiling or confirms one that could be lost" {
  again = each("save_oldest", "save_newest")
  in_empty_folder(() => {
    expect run_command("--new").exit_code == 0
    _ = simulate(() => run_command("ask sleep ask save_newest {again} hear"))
    power_loss()
    expect_to_stamp_in_order()
  })
}

fn stamp_without_ceiling() -> u8 {
  var node = start(is_new: true) catch e { panic("{e}") }
  remove_file("oslo.ceiling")
  expect stamp(edit node) fails io.Error { reason: :missing, .. }
  0
}

test "a running node whose ceiling has gone doesn't save another, which could be lower" {
  scenarios.run(stamp_without_ceiling, autostart: false, () => {
    expect run_command("").exit_code == 0 and read_file("oslo.ceiling") is none
  })
}

fn stamp_with_emptied_ceiling() -> u8 {
  var node = start(is_new: true) catch e { panic("{e}") }
  write_file("oslo.ceiling", "")
  expect stamp(edit node) fails _
  expect node.clock.last is none
  0
}

test "a running node whose ceiling has been emptied issues nothing, and leaves it empty" {
  scenarios.run(stamp_with_emptied_ceiling, autostart: false, () => {
    expect run_command("").exit_code == 0
    expect read_file("oslo.ceiling") is some(saved) and saved.is_empty()
  })
}

fn refuse_distant_peer() {
  var node = start(is_new: true)
  first = stamp(edit node)
  saved = read_file("oslo.ceiling") else panic("a ceiling")

  peer = Stamp<Text> { time: Clock.now() + 10s, counter: 0, node: "lima" }
  expect receive(edit node, peer) fails hlc.TooFarAhead { .. }
  expect read_file("oslo.ceiling") == saved

  next = stamp(edit node)
  expect next > first and next.time <= Clock.now()
}

fn process_with_distant_peer() -> u8 {
  refuse_distant_peer() catch e { return io.report(1, "{e}") }
  0
}

test "a distant peer raises neither the saved ceiling nor the node's stamps" {
  scenarios.run(process_with_distant_peer, autostart: false, () => {
    expect run_command("").exit_code == 0
  })
}
