#!/usr/bin/env python3
"""Runs the built program, $PROGRAM, on large schedules. An argument sets the network's size."""
import collections
import datetime
import json
import os
import random
import re
import subprocess
import sys
import time

START = datetime.datetime(2027, 1, 1)
SHORTER_TIME, FULL_TIME, CUTOFF = range(3)  # Events at the same minute are played in this order.


def clock(minute, terminal):
    local = START + datetime.timedelta(minutes=minute, hours=terminal % 25 - 12)
    return local.isoformat(" ", "minutes")


def run(terminal_count, legs, *options, change=lambda schedule: None):
    """Sends 1 kg from the first terminal to the last. A leg is (from, to, cutoff, arrival, price)."""
    terminals = [
        {"code": f"T{n}", "utc_offset": f"{n % 25 - 12:+03}:00", "transfer_minutes": 30}
        for n in range(terminal_count)
    ]
    departures = [
        {
            "service": f"S{n}", "from": f"T{a}", "to": f"T{b}", "rate_per_kg": price,
            "cutoff": clock(cutoff, a), "departs": clock(cutoff, a), "arrives": clock(arrival, b),
        }
        for n, (a, b, cutoff, arrival, price) in enumerate(legs)
    ]
    tariff = {"divisor": 6000, "rounding": "up", "step_kg": 1}
    carrier = {"name": "C", "tariff": tariff, "refuses": [], "departures": departures}
    schedule = {"currency": "USD", "cargo_kinds": ["g"], "terminals": terminals, "carriers": [carrier]}
    change(schedule)
    shipment = {
        "from": "T0", "to": f"T{terminal_count - 1}", "ready": clock(0, 0),
        "weight_kg": 1, "volume_m3": 0.001, "cargo": ["g"],
    }
    for name, value in ("schedule.json", schedule), ("shipment.json", shipment):
        with open(name, "w") as file:
            file.write(json.dumps(value))

    began = time.monotonic()
    command = [os.environ["PROGRAM"], "schedule.json", "shipment.json", *options]
    output = subprocess.run(command, check=True, capture_output=True, encoding="utf-8").stdout
    print(f"{len(legs)} departures: {time.monotonic() - began:.1f} s")
    return output


def choices(output):
    found = re.findall(r"^Choice .*: ([\d,]+)\.00 USD, arrives (.{16})", output, re.MULTILINE)
    return [(int(price.replace(",", "")), arrives) for price, arrives in found]


def expected_choices(legs, destination, transfer=30, carrier_of=lambda n: 0, same_carrier_minutes=None):
    """Plays every cutoff and every end of a transfer in order, keeping the best price so far."""
    events = [(leg[2], CUTOFF, n) for n, leg in enumerate(legs)]
    events += [(leg[3] + transfer, FULL_TIME, n) for n, leg in enumerate(legs)]
    events += [
        (leg[3] + same_carrier_minutes[leg[1]], SHORTER_TIME, n)
        for n, leg in enumerate(legs) if leg[1] in (same_carrier_minutes or {})
    ]
    waiting = collections.defaultdict(lambda: float("inf"), {0: 0})
    aboard, best = {}, {}
    for _, kind, n in sorted(events):
        a, b, _, arrival, price = legs[n]
        if kind == CUTOFF:
            aboard[n] = min(waiting[a], waiting[a, carrier_of(n)]) + price
        elif kind == SHORTER_TIME:
            waiting[b, carrier_of(n)] = min(waiting[b, carrier_of(n)], aboard[n])
        elif aboard[n] < waiting[b]:
            waiting[b] = aboard[n]
            if b == destination:
                best[arrival] = aboard[n]
    return [(price, clock(arrival, destination)) for arrival, price in best.items()]


def busy_network(size):
    """The terminals are in a row and legs are short, so itineraries have many legs to trade off."""
    rng = random.Random(1)
    legs = []
    for _ in range(size):
        cutoff, length = rng.randrange(130_000), rng.randrange(60, 5_000)
        price = rng.randrange(1, 100) + 2_000_000 // length
        near = rng.randrange(71)
        legs.append((*rng.sample(range(near, near + 30), 2), cutoff, cutoff + length, price))
    expected = expected_choices(legs, 99)
    assert len(expected) > 5
    assert choices(run(100, legs)) == expected

    # At its break, a leg's freight is that of the leg listed before it. The fee at T0 is 0.
    def add_charges(schedule):
        [carrier] = schedule["carriers"]
        carrier["surcharges"] = [{"name": "Fuel", "percent": 100}, {"name": "Security", "per_kg": 300}]
        for n, departure in enumerate(carrier["departures"]):
            departure["breaks"] = [{"from_kg": 2, "rate_per_kg": legs[n - 1][4] / 2}]
        for n, terminal in enumerate(schedule["terminals"]):
            terminal["handling"] = {"per_kg": n % 7 * 100}

    whole = [
        (a, b, cutoff, arrival, min(2 * price + 300, 2 * legs[n - 1][4] + 600) + b % 7 * 100)
        for n, (a, b, cutoff, arrival, price) in enumerate(legs)
    ]
    assert choices(run(100, legs, change=add_charges)) == expected_choices(whole, 99)

    # Three carriers share the legs. A transfer takes a day, but two terminals in three have a shorter time.
    shorter = {n: n % 5 for n in range(100) if n % 3}

    def share_out(schedule):
        [carrier] = schedule["carriers"]
        schedule["carriers"] = [
            {**carrier, "name": f"C{n}", "departures": carrier["departures"][n::3]} for n in range(3)
        ]
        for n, terminal in enumerate(schedule["terminals"]):
            terminal["transfer_minutes"] = 1440
            if n in shorter:
                terminal["same_carrier_minutes"] = shorter[n]

    with_shorter = expected_choices(legs, 99, 1440, lambda n: n % 3, shorter)
    assert with_shorter != expected_choices(legs, 99, 1440)
    assert choices(run(100, legs, change=share_out)) == with_shorter


def long_chain_of_ties(length):
    """Two equal departures for each leg make 2 ** length itineraries that all tie."""
    legs = [(n, n + 1, n * 60, n * 60 + 30, 1) for n in range(length)] * 2
    output = run(length + 1, legs, "--ties", "2")
    assert choices(output) == [(length, clock(length * 60 - 30, length))]
    assert output.count("Transfer at") == 2 * (length - 1)
    assert "More itineraries" in output


def every_departure_is_a_choice(size):
    legs = [(0, 1, n, n + 60, size - n) for n in range(size)]
    assert choices(run(2, legs)) == [(size - n, clock(n + 60, 1)) for n in range(size)]


size = int(sys.argv[1]) if len(sys.argv) > 1 else 100_000
busy_network(size)
long_chain_of_ties(size // 4)
every_departure_is_a_choice(size // 4)
