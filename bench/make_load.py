"""Writes a watershed's map, and trips on it, to time `river trips`.

    python3 bench/make_load.py FOLDER [LANDINGS [TRIPS]]
    time tmp/river trips FOLDER/map < FOLDER/trips > /dev/null
"""
import random
import sys

FIRST = """Cedar Loon Otter Beaver Slate Birch Heron Moose Granite Willow Alder Thunder Pine Eagle
    Trout Maple Bear Fox Tamarack Kingfisher Crooked Long Muskrat Spruce""".split()
SECOND = """Bend Lake Pond Dam Ledge Falls Narrows Landing Point Ferry Mill Rock Crossing Flats
    Island Bay""".split()

folder = sys.argv[1]
landing_count = int(sys.argv[2]) if len(sys.argv) > 2 else 1_000_000
trip_count = int(sys.argv[3]) if len(sys.argv) > 3 else 3_000_000
rng = random.Random(1)

names = [f"{rng.choice(FIRST)} {rng.choice(SECOND)} {n}" for n in range(landing_count)]
rng.shuffle(names)
below = [None]  # Landing 0 is the mouth.
above = [[] for _ in names]

with open(f"{folder}/map", "w") as out:
    while len(below) < landing_count:
        first = len(below)
        size = rng.randint(51, 400) if rng.random() < 0.03 else rng.randint(5, 50)
        size = min(size, landing_count - first)
        for landing in range(first, first + size):
            lower = landing + 1 if landing + 1 < first + size else rng.randrange(first)
            below.append(lower)
            above[lower].append(landing)
            line = f"{names[landing]} > {names[lower]}, {rng.randint(5, 60) / 10:g} km"
            if rng.random() < 0.15:
                line += f", rapid {rng.choice([1, 1, 1, 2, 2, 2, 3, 3, 4, 5, 6])}"
            if rng.random() < 0.08:
                line += f", portage {rng.randint(2, 50) * 10} m"
            out.write(line + "\n")

    for name in names:
        if rng.random() < 0.4:
            out.write(f"{name}, camp\n")


def nearby(start):
    """Paddles down from `start`, and one time in three turns up another branch."""
    left = rng.randint(5, 60)
    turn_at = rng.randint(1, left) if rng.random() < 1 / 3 else 0
    here, previous = start, None
    while left > 0 and below[here] is not None and not (left <= turn_at and len(above[here]) > 1):
        here, previous, left = below[here], here, left - 1
    while left > 0 and (branches := [each for each in above[here] if each != previous]):
        here, left = rng.choice(branches), left - 1
    return here


with open(f"{folder}/trips", "w") as out:
    for _ in range(trip_count):
        start = rng.randrange(landing_count)
        finish = nearby(start) if rng.random() < 0.9 else rng.randrange(landing_count)
        if rng.random() < 0.2:
            start, finish = finish, start
        limit = f", {rng.randint(20, 40)} km" if rng.random() < 0.5 else ""
        out.write(f"{names[start]}, {names[finish]}{limit}\n")
