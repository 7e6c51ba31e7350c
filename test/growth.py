#!/usr/bin/env python3
"""Checks that the time that $PROGRAM takes keeps in step with how much it reads and prints.

Each run is compared with a plain one on the same machine, in processor time, so neither a slow
machine nor a busy one matters.
"""
import datetime
import itertools
import json
import os
import resource
import subprocess
import sys

START = datetime.datetime(2027, 1, 1)
TARIFF = {"divisor": 6000, "rounding": "up", "step_kg": 1}


def clock(minute):
    return (START + datetime.timedelta(minutes=minute)).isoformat(" ", "minutes")


def departure(start, end, minute, service="S"):
    return {
        "service": service, "from": start, "to": end, "rate_per_kg": 1,
        "cutoff": clock(minute), "departs": clock(minute), "arrives": clock(minute + 1),
    }


def names(prefix, count):
    return [f"{prefix}{n:07}" for n in range(count)]


def world(departures=1, terminals=1, carriers=1, kinds=1, refusals=1, cargo=1, changes=0):
    """A schedule and a shipment from A to Z. Nothing is refused, so no lookup can stop early."""
    refused, carried = names("R", refusals), names("C", cargo)
    codes = names("T", terminals) + ["A", "Z"]
    legs = [departure("A", "Z", n) for n in range(departures)]
    idle = [
        {"name": name, "tariff": TARIFF, "refuses": refused[-1:], "departures": []}
        for name in names("Line", carriers)
    ]
    busy = {"name": "Air", "tariff": TARIFF, "refuses": refused, "departures": legs}
    schedule = {
        "currency": "USD",
        "cargo_kinds": names("K", kinds) + refused + carried,
        "terminals": [{"code": code, "utc_offset": "Z", "transfer_minutes": 0} for code in codes],
        "carriers": idle + [busy],
    }
    # The departures fall in the middle of the changes, so a walk from either end would be long.
    weekly = [{"at": clock((n - changes // 2) * 7 * 1440), "utc_offset": "Z"} for n in range(changes)]
    for terminal in schedule["terminals"][-2:]:
        terminal["clock_changes"] = weekly
    shipment = {
        "from": "A", "to": "Z", "ready": clock(0),
        "weight_kg": 1, "volume_m3": 0.001, "cargo": carried,
    }
    return schedule, shipment


def tied_world(counts):
    """A route from A to Z, with this many equal departures for each of its legs."""
    stops = ["A", *names("T", len(counts) - 1), "Z"]
    schedule, shipment = world(terminals=len(counts) - 1)
    schedule["carriers"][-1]["departures"] = [
        departure(stops[leg], stops[leg + 1], leg, f"S{n}")
        for leg, count in enumerate(counts) for n in range(count)
    ]
    return schedule, shipment


def priced_world(departures=1, cargo=1, breaks=0, surcharges=0, surcharge_kinds=1):
    """The first departure has the breaks. One surcharge applies, by the last of its kinds."""
    schedule, shipment = world(departures=departures, cargo=cargo, kinds=surcharge_kinds)
    carrier, others = schedule["carriers"][-1], names("K", surcharge_kinds)
    carrier["departures"][0]["breaks"] = [{"from_kg": n + 1, "rate_per_kg": 1} for n in range(breaks)]
    carrier["surcharges"] = [{"name": "Unused", "flat": 1, "cargo": others[:1]}] * surcharges
    carrier["surcharges"].append({"name": "Care", "percent": 1, "cargo": others + shipment["cargo"][-1:]})
    return schedule, shipment


def hub_world(carriers, departures):
    """Each carrier flies into a hub and out of it. All the arrivals tie, but need the shorter time."""
    schedule, shipment = world()
    hub = schedule["terminals"][0]
    hub.update(transfer_minutes=3 * departures * carriers, same_carrier_minutes=0)
    schedule["carriers"] = [
        {
            "name": name, "tariff": TARIFF, "refuses": [],
            "departures": [departure("A", hub["code"], at * departures + n) for n in range(departures)]
            + [departure(hub["code"], "Z", (carriers + at) * departures + n) for n in range(departures)],
        }
        for at, name in enumerate(names("Line", carriers))
    ]
    return schedule, shipment


def run(schedule, shipment):
    """Returns the processor time taken, and the megabytes read and printed."""
    for name, value in ("schedule.json", schedule), ("shipment.json", shipment):
        with open(name, "w") as file:
            file.write(json.dumps(value))

    before = resource.getrusage(resource.RUSAGE_CHILDREN).ru_utime
    with open("out", "w") as out:
        command = [os.environ["PROGRAM"], "schedule.json", "shipment.json", "--ties", "1000000"]
        subprocess.run(command, check=True, stdout=out)
    seconds = resource.getrusage(resource.RUSAGE_CHILDREN).ru_utime - before
    return seconds, sum(map(os.path.getsize, ["schedule.json", "shipment.json", "out"])) / 1e6


def cases():
    yield "3,000 refused UN numbers", world(departures=100_000, refusals=3_000, cargo=10)

    # Work for each item of one list that goes through another list, or the same one, shows here.
    lists = ["departures", "terminals", "carriers", "kinds", "refusals", "cargo", "changes"]
    for one, other in itertools.combinations(lists, 2):
        yield f"many {one} and {other}", world(**{one: 50_000, other: 50_000})

    # Which surcharges apply is settled once, and not for each departure or break.
    for one, other in itertools.combinations(["departures", "cargo", "breaks", "surcharges", "surcharge_kinds"], 2):
        yield f"many {one} and {other}", priced_world(**{one: 50_000, other: 50_000})

    # Ties can meet at a transfer or at the destination, or come from several legs at once.
    for counts in [150_000, 1], [150_000], [1, 150_000], [75_000, 2]:
        yield f"ties of {counts}", tied_world(counts)

    # A departure goes through neither a hub's carriers, nor the arrivals between its two times.
    for carriers, departures in (1, 75_000), (300, 300), (75_000, 1):
        yield f"a hub of {carriers} carriers with {departures} flights each", hub_world(carriers, departures)


plain_seconds, plain_size = run(*world(departures=100_000))
is_too_slow = False
for title, files in cases():
    seconds, size = run(*files)
    allowed = 0.5 + 10 * plain_seconds * size / plain_size
    print(f"{title}: {seconds:.2f} s of {allowed:.2f} s{' TOO SLOW' * (seconds > allowed)}")
    is_too_slow |= seconds > allowed
sys.exit(is_too_slow)
