#!/usr/bin/env python3
# Draws scenes of calls, plays each many times at new positions, and checks what that costs.
import collections, random
from measure import built

Step = collections.namedtuple("Step", "call writer key times at size")

ROUNDS = 1000
MANY = 200
LONG = 1000
FAR = 500_000
BYTES_PER_ROUND = 2000  # For its two writers and its two positions.
BYTES_PER_VALUE = 500


def draw_step(rng):
    writer, key, at = (rng.randrange(2) for _ in range(3))
    return rng.choice([
        Step("write", writer, None, rng.choice([1, MANY]), 0, 1),
        Step("write", writer, key, 1, at, rng.randrange(2)),
        Step("write", writer, key, 1, 0, LONG),
        Step("write", writer, 2, MANY, 0, 1),
        Step("withdraw", writer, key, 1, at, 0),
        Step("withdraw", writer, rng.choice([2, 3]), MANY, 0, 0),
    ])


# One writer closes partway through, and the other carries on.
def with_a_close(rng, scene):
    writer, cut = rng.randrange(2), rng.randrange(len(scene) + 1)
    later = [step for step in scene[cut:] if step.writer != writer]
    return scene[:cut] + [Step("close", writer, None, 1, 0, 0)] + later


# Returns how many values a scene leaves, how many of those are needed, and the most that ever were.
# A value is needed if it's under an open writer's key, or arrived after one that is.
def model(scene):
    values, most = collections.defaultdict(list), 0
    for step in scene:
        keys = [None if step.key is None else (step.writer, step.key + n) for n in range(step.times)]
        removed = set(keys) - {None}
        for position, held in values.items():
            if step.call == "close":
                held[:] = [None if key and key[0] == step.writer else key for key in held]
            elif position >= step.at:
                held[:] = [key for key in held if key not in removed]
        for position in range(step.at, step.at + step.size):
            values[position] += keys

        needed = sum(
            next((len(held) - index for index, key in enumerate(held) if key), 0)
            for held in values.values()
        )
        most = max(most, needed)

    return sum(map(len, values.values())), needed, most


def play(scene, rounds):
    steps = [" ".join(map(str, step)) for step in scene]
    done = run(rounds, *steps)
    assert int(done.output) == rounds * model(scene)[0], scene
    return done


# A scene that needs much memory for a moment may only go on taking it for what's still needed.
def memory_fault(rng, has_close):
    needed, most = 0, 0
    while not (0 < needed <= 4 and most >= MANY):
        scene = [draw_step(rng) for _ in range(rng.randrange(2, 9))]
        if has_close:
            scene = with_a_close(rng, scene)
        _, needed, most = model(scene)

    grown = play(scene, ROUNDS).peak_kb - play(scene, 1).peak_kb
    allowed = ROUNDS * (BYTES_PER_ROUND + BYTES_PER_VALUE * needed) // 1000
    if grown > allowed:
        return f"{scene} grew by {grown} KB, and not {allowed}"


# Only the first round may pay for a gap, whatever becomes of the values beyond it.
def gap_fault(rng):
    scene = []
    for _ in range(rng.randrange(2, 9)):
        call, size = rng.choice([("write", 1), ("write", 0), ("withdraw", 0)])
        scene.append(Step(call, rng.randrange(2), rng.randrange(2), 1, rng.choice([0, FAR]), size))

    scene += [Step("close", writer, None, 1, 0, 0) for writer in rng.sample(range(2), 2)]
    slower = play(scene, ROUNDS).seconds - play(scene, 1).seconds
    if slower > 0.5:
        return f"{scene} took {slower} s more than its first round"


with built("scene") as run:
    found = [memory_fault(random.Random(seed), has_close=seed >= 80) for seed in range(130)]
    found += [gap_fault(random.Random(seed)) for seed in range(40)]
    faults = [fault for fault in found if fault]
    assert not faults, "\n".join(faults + [f"{len(faults)} scenes cost too much"])
