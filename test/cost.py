#!/usr/bin/env python3
# Checks the memory and the time of long jobs that use keys.
import os, shutil, subprocess, sys, tempfile


def run(*command):
    return subprocess.run(command, check=True, capture_output=True, text=True, timeout=120)


def peak_kb(job, rounds):
    return int(run("time", "-f", "%M", program, job, str(rounds)).stderr)


# It's the processor's time, which a busy machine changes least.
def seconds(job, size):
    return sum(map(float, run("time", "-f", "%U %S", program, job, str(size)).stderr.split()))


def seconds_among(others):
    return min(float(run(program, "among", str(others)).stdout) for _ in range(3))


# A child of Python would count Python's memory in its peak, and one of GNU time doesn't.
if not shutil.which("time"):
    with open(os.environ["SKIP_FILE"], "w") as reason:
        reason.write("it needs GNU time")
    sys.exit(0)

with tempfile.TemporaryDirectory() as folder:
    program = os.path.join(folder, "keys")
    run("stet", "build", "bench/keys.stet", "-o", program)

    for job in ["fresh", "withdrawn", "one", "moving"]:
        short, long = peak_kb(job, 50_000), peak_kb(job, 5_000_000)
        assert long < short + 2048, f"{job}: {short} KB grew to {long} KB"

    for job, size, most_mb in [
        ("forecasts", 120, 30),
        ("bids", 3650, 15),
        ("cut-by-withdrawals", 500, 30),
        ("cut-by-revisions", 500, 30),
        ("cut-by-releases", 150, 30),
        ("over-closed", 100_000, 10),
        ("all-closed", 100_000, 10),
    ]:
        peak = peak_kb(job, size)
        assert peak < most_mb * 1000, f"{job} took {peak} KB"

    unkeyed, keyed = peak_kb("idle", 200_000), peak_kb("idle-after-a-key", 200_000)
    assert keyed < unkeyed + 2048, f"idle writers took {unkeyed} KB, and {keyed} KB after a key"

    for job, size in [
        ("canceled", 10_000),
        ("revised-over-closed", 20_000),
        ("oldest-first", 200_000),
        ("newest-first", 200_000),
    ]:
        taken = seconds(job, size)
        assert taken < 3, f"{job} took {taken} s"

    # The factor allows for a busy machine. Visiting the other keys would take thousands of times
    # as long.
    few, many = seconds_among(10), seconds_among(200_000)
    assert many < 5 * few, f"revising took {few} s among few keys, and {many} s among many"
