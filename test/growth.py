#!/usr/bin/env python3
# Checks that the time to chart or replay a log grows about as fast as the log does. It compares
# CPU times, so that a slow or busy machine makes little difference.
import itertools, os, resource, subprocess, sys

SMALL, LARGE = 10_000, 200_000
MAX_SLOWDOWN = 3.5  # for each step

# The replay also makes the unchanged one, which has up to a worker for each step.
COMMANDS = [
    ["chart"],
    ["chart", "--lanes", "3"],
    ["replay", "--workers", "3", "--order", "longest", "--scale", "s*1=200"],
]

# Each gives the worker, start, end and needs of step n, in a log of `size` steps.
SHAPES = {
    "one after another": lambda n, size: f"w,{n},{n + 1},",
    "all on the chain": lambda n, size: f"w{n % 8},{3 * n},{3 * n + 2}," + (f"s{n - 1}" if n else ""),
    "all need one": lambda n, size: f"w{n % 8},{n},{n + 1}," + ("s0" if n else ""),
    "one needs all": lambda n, size: (
        f"w,{n},{n + 1}," if n else f"w,{size},{size}," + ";".join(f"s{k}" for k in range(1, size))
    ),
    "a worker for each": lambda n, size: f"w{n},{n},{size + n},",
    "side by side on one worker": lambda n, size: f"w,{n},{size + n},",
    "a tie at each step of the chain": lambda n, size: (
        f"w{n % 4},{n // 4},{n // 4 + 1}," + ";".join(f"s{n - n % 4 - k}" for k in (1, 2, 3, 4) if n >= 4)
    ),
    "one chain that all ties for the finish": lambda n, size: "w,0,0," + (f"s{n - 1}" if n else ""),
}


def seconds_per_step(command, shape, size):
    with open("log.csv", "w") as log:
        log.write("step,worker,start,end,needs\n")
        log.writelines(f"s{n},{shape(n, size)}\n" for n in range(size))

    before = resource.getrusage(resource.RUSAGE_CHILDREN)
    subprocess.run([os.environ["PROGRAM"], *command, "log.csv"], stdout=subprocess.DEVNULL, check=True)
    after = resource.getrusage(resource.RUSAGE_CHILDREN)
    return (after.ru_utime + after.ru_stime - before.ru_utime - before.ru_stime) / size


for command, (name, shape) in itertools.product(COMMANDS, SHAPES.items()):
    small, large = (min(seconds_per_step(command, shape, size) for _ in range(2)) for size in (SMALL, LARGE))
    print(f"{' '.join(command)}, {name}: a step takes {large / small:.1f} times as long in the large log")
    if large > MAX_SLOWDOWN * small:
        sys.exit(1)
