#!/usr/bin/env python3
# Checks the memory and the time of long jobs that use keys. Each job is the function of that name
# in tests/programs/jobs.stet, and each check is named for the rule that its limits guard.
from measure import built

NOISE_KB = 2048


def expect_peak_under(job, size, most_mb):
    peak = run(job, size).peak_kb
    assert peak < most_mb * 1000, f"{job} took {peak} KB"


def expect_quick(job, size):
    taken = run(job, size).seconds
    assert taken < 3, f"{job} took {taken} s"


def memory_is_bounded_in_an_endless_stream():
    for job in ["fresh_keys", "withdrawn_keys", "one_key", "one_moving_key"]:
        short, long = run(job, 50_000).peak_kb, run(job, 5_000_000).peak_kb
        assert long < short + NOISE_KB, f"{job}: {short} KB grew to {long} KB"


def no_position_keeps_the_room_of_its_busiest_moment():
    expect_peak_under("forecasts", 120, most_mb=30)
    expect_peak_under("bids", 3650, most_mb=15)


def no_key_keeps_the_room_of_its_busiest_moment():
    expect_peak_under("keys_cut_by_withdrawals", 500, most_mb=30)
    expect_peak_under("keys_cut_by_revisions", 500, most_mb=30)
    expect_peak_under("keys_cut_by_releases", 150, most_mb=30)


def no_writer_keeps_room_for_keys_that_hold_nothing():
    unkeyed = run("idle_writers", 200_000).peak_kb
    keyed = run("idle_writers_after_a_key", 200_000).peak_kb
    assert keyed < unkeyed + NOISE_KB, f"idle writers took {unkeyed} KB, and {keyed} KB after a key"


def closed_writers_keys_cause_no_later_value_to_be_kept():
    expect_peak_under("over_a_closed_key", 100_000, most_mb=10)
    expect_peak_under("closed_keys", 100_000, most_mb=10)


def closed_writers_keys_do_not_make_later_calls_ever_slower():
    expect_quick("revised_over_a_closed_key", 20_000)
    expect_quick("crowd_closing_oldest_first", 200_000)
    expect_quick("crowd_closing_newest_first", 200_000)


def neither_a_close_nor_a_second_write_pays_for_a_gap():
    expect_quick("canceled_sounds", 10_000)


def keys_elsewhere_do_not_slow_a_revision():
    def seconds_among(others):
        return min(float(run("among_keys", others).output) for _ in range(3))

    # The factor allows for a busy machine. Visiting the other keys would take thousands of times
    # as long.
    few, many = seconds_among(10), seconds_among(200_000)
    assert many < 5 * few, f"revising took {few} s among few keys, and {many} s among many"


with built("jobs") as run:
    memory_is_bounded_in_an_endless_stream()
    no_position_keeps_the_room_of_its_busiest_moment()
    no_key_keeps_the_room_of_its_busiest_moment()
    no_writer_keeps_room_for_keys_that_hold_nothing()
    closed_writers_keys_cause_no_later_value_to_be_kept()
    closed_writers_keys_do_not_make_later_calls_ever_slower()
    neither_a_close_nor_a_second_write_pays_for_a_gap()
    keys_elsewhere_do_not_slow_a_revision()
