#!/usr/bin/env python3
"""Runs README.md's ceiling example as real processes, with real locks, kills and folders."""

import re
import subprocess
import tempfile
import time
from datetime import datetime
from pathlib import Path

# This replaces the example's main with one that stamps, and then raises the ceiling late in its run.
SLOW_MAIN = """
fn main() {
  var node = start(is_new: true)
  io.write_stdout("{stamp(edit node)}\\n")
  _ = tasks.sleep(900ms)
  peer = Stamp<Text> { time: Clock.now() + 240ms, counter: 0, node: "lima" }
  io.write_stdout("{receive(edit node, peer)}\\n")
  _ = io.read_stdin()  // It runs until the test closes its input.
}
"""


def build(source, program):
    program.with_suffix(".stet").write_text(source)
    subprocess.run(["stet", "build", f"{program}.stet", "--dev", "-o", program], check=True)
    return program.resolve()


def launch(program, folder, *args):
    pipes = dict(stdin=subprocess.PIPE, stdout=subprocess.PIPE, stderr=subprocess.PIPE)
    return subprocess.Popen([program, *args], cwd=folder, text=True, **pipes)


def parse(stamp):
    moment, counter = re.fullmatch(r"(.*)Z#(\d+)@oslo(?:-2)?\n?", stamp).groups()
    return datetime.fromisoformat(moment), int(counter)


def finish(process):
    """Returns the stamps of a run of the example's own main, which has to succeed."""
    output, errors = process.communicate(timeout=60)
    stamps = [parse(line) for line in output.splitlines()]
    assert process.returncode == 0 and len(stamps) == 2 and stamps[0] < stamps[1], (output, errors)
    return stamps


def refusal(process):
    output, errors = process.communicate(timeout=60)
    assert process.returncode == 1 and output == "", (output, errors)
    return errors


def restart(example, folder, elsewhere):
    before = finish(launch(example, folder, "--new"))
    saved = (folder / "oslo.ceiling").read_bytes()

    errors = refusal(launch(example, elsewhere))
    assert "found no oslo.ceiling" in errors and str(elsewhere) in errors, errors
    assert list(elsewhere.iterdir()) == []

    assert "isn't new" in refusal(launch(example, folder, "--new"))
    assert (folder / "oslo.ceiling").read_bytes() == saved

    after = finish(launch(example, folder))
    assert before[-1] < after[0], (before, after)


def overlap(example, slow, folder, is_killed):
    with launch(slow, folder) as old:
        parse(old.stdout.readline())
        with launch(example, folder) as new:
            last = parse(old.stdout.readline())
            if is_killed:
                time.sleep(2)  # That's past any ceiling, so only the lock can keep it waiting.
                is_waiting = new.poll() is None
                old.kill()
                assert is_waiting, "the new process ran beside the old one"
            old.stdin.close()
            first = finish(new)[0]
    assert last < first, (last, first)


def linked(example, slow, folder, elsewhere):
    """A link to the ceiling can't let a second process in, and a link to its folder works."""
    (elsewhere / "oslo.ceiling").symlink_to(folder / "oslo.ceiling")
    (elsewhere / "folder").symlink_to(folder)
    with launch(slow, folder) as old:
        parse(old.stdout.readline())
        assert "is a link" in refusal(launch(example, elsewhere))
        last = parse(old.stdout.readline())
    first = finish(launch(example, elsewhere / "folder"))[0]
    assert last < first, (last, first)


def new_identifier(renamed, folder):
    """README.md's way out of a wrong time stamps at once, and leaves the old ceiling alone."""
    ahead = '{"time":"9000-01-01T00:00:00.000Z"}'
    (folder / "oslo.ceiling").write_text(ahead)
    first = finish(launch(renamed, folder, "--new"))[0]
    assert first[0].year < 9000 and (folder / "oslo.ceiling").read_text() == ahead


def main(top):
    source = re.findall(r"^```stet\n(.*?)^```$", Path("README.md").read_text(), re.S | re.M)[1]
    source = source.replace("import local/", "import ")  # Inside the package, it has no scope.
    example = build(source, top / "example")
    slow = build(source[: source.index("fn main()")] + SLOW_MAIN, top / "slow")
    renamed = build(source.replace('"oslo', '"oslo-2'), top / "renamed")

    def empty_folder():
        return Path(tempfile.mkdtemp(dir=top)).resolve()

    restart(example, empty_folder(), elsewhere=empty_folder())
    overlap(example, slow, empty_folder(), is_killed=False)
    overlap(example, slow, empty_folder(), is_killed=True)
    linked(example, slow, empty_folder(), elsewhere=empty_folder())
    new_identifier(renamed, empty_folder())


Path("tmp").mkdir(exist_ok=True)
with tempfile.TemporaryDirectory(dir="tmp", prefix="restarts_") as top:
    main(Path(top))
