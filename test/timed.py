# Runs the built program, $PROGRAM, for the scripts that test its speed. They count processor time,
# and set each limit by a like job's, so that they hold on a slow or a busy machine.
import math, os, resource, subprocess, sys
from collections import namedtuple

Run = namedtuple("Run", "lines seconds")


def run(name, lines, limit=120):
    """Gives the program a description, and fails if that takes over `limit` seconds."""
    whole = math.ceil(limit)
    before = os.times()
    done = subprocess.run(
        [os.environ["PROGRAM"]],
        input="".join(f"{line}\n" for line in lines),
        stdout=subprocess.PIPE,
        text=True,
        preexec_fn=lambda: resource.setrlimit(resource.RLIMIT_CPU, (whole, whole)),
    )
    after = os.times()
    seconds = after.children_user + after.children_system
    seconds -= before.children_user + before.children_system
    if done.returncode != 0:
        sys.exit(f"{name}: ended with {done.returncode} after {seconds:.1f} s, of {whole} allowed")

    print(f"{name}: {seconds:.1f} s, of {whole} allowed")
    return Run(done.stdout.splitlines(), seconds)
