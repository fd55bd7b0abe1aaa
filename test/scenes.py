#!/usr/bin/env python3
# Draws scenes of calls that need much memory for a moment and little afterward. Playing one many
# times, each at a new position, may only take more memory for the little that's still needed.
import collections, os, random, shutil, subprocess, sys, tempfile

Step = collections.namedtuple("Step", "call writer key times at size")

ROUNDS = 1000
MANY = 200
LONG = 1000
BYTES_PER_ROUND = 2000  # For its two writers and its two positions.
BYTES_PER_VALUE = 500


def draw_step(rng):
    writer, key, at = (rng.randrange(2) for _ in range(3))
    return rng.choice([
        Step("write", writer, None, rng.choice([1, MANY]), 0, 1),
        Step("write", writer, key, 1, at, rng.randrange(2)),
        Step("write", writer, key, 1, 0, LONG),
        Step("write", writer, 2, MANY, 0, 1),
        Step("withdraw", writer, key, 1, at, 0),
        Step("withdraw", writer, rng.choice([2, 3]), MANY, 0, 0),
    ])


# Returns how many values a scene leaves, how many of those are needed, and the most that ever were.
# A value is needed if it's under a key, or arrived after one that is.
def model(scene):
    values, most = collections.defaultdict(list), 0
    for step in scene:
        keys = [None if step.key is None else (step.writer, step.key + n) for n in range(step.times)]
        removed = set(keys) - {None}
        for position, held in values.items():
            if position >= step.at:
                held[:] = [key for key in held if key not in removed]
        for position in range(step.at, step.at + step.size):
            values[position] += keys

        needed = sum(
            next((len(held) - index for index, key in enumerate(held) if key), 0)
            for held in values.values()
        )
        most = max(most, needed)

    return sum(map(len, values.values())), needed, most


def draw_scene(rng):
    while True:
        scene = [draw_step(rng) for _ in range(rng.randrange(2, 9))]
        _, needed, most = model(scene)
        if 0 < needed <= 4 and most >= MANY:
            return scene


def peak_kb(scene, rounds):
    steps = [" ".join(map(str, step)) for step in scene]
    done = run("time", "-f", "%M", program, str(rounds), *steps)
    assert int(done.stdout) == rounds * model(scene)[0], scene
    return int(done.stderr)


def run(*command):
    return subprocess.run(command, check=True, capture_output=True, text=True, timeout=120)


# A child of Python would count Python's memory in its peak, and one of GNU time doesn't.
if not shutil.which("time"):
    with open(os.environ["SKIP_FILE"], "w") as reason:
        reason.write("it needs GNU time")
    sys.exit(0)

with tempfile.TemporaryDirectory() as folder:
    program = os.path.join(folder, "scene")
    run("stet", "build", "bench/scene.stet", "-o", program)

    faults = []
    for seed in range(80):
        scene = draw_scene(random.Random(seed))
        grown = peak_kb(scene, ROUNDS) - peak_kb(scene, 1)
        allowed = ROUNDS * (BYTES_PER_ROUND + BYTES_PER_VALUE * model(scene)[1]) // 1000
        if grown > allowed:
            faults.append(f"{scene} grew by {grown} KB, and not {allowed}")

    assert not faults, "\n".join(faults + [f"{len(faults)} scenes cost too much"])
