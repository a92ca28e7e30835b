#!/usr/bin/env python3
"""Checks that every step takes constant time, by reading the machine code of tests/any_step.stet.

If no path from a function's start to its return has a loop, a recursion or a jump that can't be
followed, then its length is bounded whatever the input. Timing would only try a few inputs.
"""
import os
import platform
import re
import shutil
import subprocess
import sys
import tempfile


class Unbounded(Exception):
    pass


def disassemble(build_options):
    """Returns each symbol's address, and each address's instruction with the address after it."""
    with tempfile.TemporaryDirectory() as folder:
        build = ["stet", "build", "--lib", "c", "--shared", "tests/any_step.stet", "-o", folder]
        subprocess.run(build + build_options, check=True)
        listing = subprocess.check_output(
            ["objdump", "-d", "--no-show-raw-insn", f"{folder}/libany_step.so"], text=True
        )

    symbols = {name: int(at, 16) for at, name in re.findall(r"^(\w+) <(.+)>:$", listing, re.M)}
    lines = [(int(at, 16), text) for at, text in re.findall(r"^ +(\w+):\t(.+)$", listing, re.M)]
    ends = [at for at, _ in lines[1:]] + [None]
    return symbols, {at: (text, end) for (at, text), end in zip(lines, ends)}


def target(text):
    """Returns where a jump or a call goes, or none if that's only known at run time."""
    match = re.match(r"\w+ +(\w+) <", text)
    return int(match[1], 16) if match else None


def successors(code, at):
    text, end = code[at]
    if text.startswith(("ret", "ud2")):
        return []
    if not text.startswith(("j", "loop")):
        return [end]
    if target(text) is None:
        raise Unbounded(f"can't follow `{text}`")
    return [target(text)] if text.startswith("jmp") else [target(text), end]


def longest_path(code, start, callers=()):
    """Returns the most instructions that a call can run before it returns.

    A path that can't return is a panic, and is left out. proved.stet shows that no step takes one.
    """
    if start in callers:
        raise Unbounded("there's a recursion")
    lengths, unfinished = {}, set()

    def length_from(at):
        text, _ = code[at]
        if at in unfinished:
            raise Unbounded(f"there's a loop at `{text}`")
        if at not in lengths:
            unfinished.add(at)
            rest = [length for to in successors(code, at) if (length := length_from(to))]
            unfinished.remove(at)
            returns = rest or text.startswith("ret")
            lengths[at] = own_length(text) + max(rest, default=0) if returns else None
        return lengths[at]

    def own_length(text):
        if text.startswith("rep"):
            raise Unbounded(f"there's a loop in `{text}`")
        if not text.startswith("call"):
            return 1
        if target(text) is None:
            raise Unbounded(f"can't follow `{text}`")
        return 1 + (longest_path(code, target(text), callers + (start,)) or 0)

    return length_from(start)


def check(build, build_options):
    symbols, code = disassemble(build_options)
    try:
        longest_path(code, symbols["any_step_stet_x_with_a_loop"])
    except Unbounded:
        pass
    else:
        sys.exit(f"in {build}, this script missed the loop in with_a_loop")

    for step in ["any_step", "any_ceiling_step"]:
        try:
            length = longest_path(code, symbols[f"any_step_stet_x_{step}"])
        except Unbounded as reason:
            sys.exit(f"in {build}, {step} may not take constant time: {reason}")
        if length is None:
            sys.exit(f"in {build}, this script found no path through {step} that returns")
        print(f"in {build}, {step} runs at most {length} instructions")


if (platform.system(), platform.machine()) != ("Linux", "x86_64") or not shutil.which("objdump"):
    with open(os.environ["SKIP_FILE"], "w") as skip:
        skip.write("it needs objdump, on Linux for x86-64")
    sys.exit()

sys.setrecursionlimit(20_000)
check("an optimized build", [])
check("a development build", ["--dev"])  # The optimizer can remove a loop that this one still runs.
