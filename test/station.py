#!/usr/bin/env python3
"""Runs the built program on files that are written and read here from FORMAT.md alone.

The tank isn't the sample's: it's a cylinder with a dent, and it's run almost dry.
"""
import bisect, datetime, math, os, random, re, struct, subprocess, zlib

HEIGHT = 2400  # Millimetres.
SIPHON_DAY = 10


def litres_per_mm(depth, dented):
    width = 2 * math.sqrt(depth * (HEIGHT - depth))
    dent = 0.12 * math.exp(-(((depth - 900) / 200) ** 2)) if dented else 0
    return width * 9000 / 1e6 * (1 - dent)


def volumes(dented):
    """The litres at each tenth of a millimetre."""
    totals = [0.0]
    for tenth in range(HEIGHT * 10):
        totals.append(totals[-1] + litres_per_mm((tenth + 0.5) / 10, dented) / 10)
    return totals


FACTORY, TRUE = volumes(False), volumes(True)


def write_gauge(path, days, minutes, pumps, limit, leak_per_hour, siphon_per_hour, true=TRUE):
    """Returns the time and the true litres of each delivery."""
    rng = random.Random(days)
    litres, totals, deliveries, readings, loads = 35000, [0] * pumps, [], [], []
    for step in range(days * 1440 // minutes):
        time = 1_700_000_000 + step * minutes * 60
        if litres < 700:
            loads.append((time, rng.uniform(36000, 38000)))
            litres += loads[-1][1]
            deliveries.append(struct.pack("<II", time - 30, time - 10))
        for _ in range(minutes):
            litres -= leak_per_hour / 60
            if step * minutes // 1440 == SIPHON_DAY:
                litres -= siphon_per_hour / 60
            if rng.random() < 0.4:
                sale = rng.randrange(1000, 9000)
                totals[rng.randrange(pumps)] += sale
                litres -= sale / 100
        depth = max(0, round(bisect.bisect(true, litres) + rng.gauss(0, 1.2)))
        readings.append(struct.pack(f"<IH{pumps}I", time, depth, *totals))

    points = [struct.pack("<HI", d, round(FACTORY[d] * 100)) for d in range(0, len(FACTORY), 1200)]
    body = b"TANK" + struct.pack("<BBH", 1, pumps, limit)
    for section in (points, [], deliveries, readings):
        body += struct.pack("<I", len(section)) + b"".join(section)
    with open(path, "wb") as file:
        file.write(body + struct.pack("<I", zlib.crc32(body)))
    return loads


def write_notes(path, loads):
    with open(path, "w") as file:
        for time, litres in reversed(loads):
            when = datetime.datetime.fromtimestamp(time, datetime.timezone.utc)
            file.write(f"{when:%Y-%m-%d %H:%M},{litres:.2f}\n")


def read_proposal(path):
    with open(path, "rb") as file:
        data = file.read()
    assert data[-4:] == struct.pack("<I", zlib.crc32(data[:-4]))
    (count,) = struct.unpack_from("<I", data, 8)
    spans_at = 12 + 6 * count
    points = list(struct.iter_unpack("<HI", data[12:spans_at]))
    return points, list(struct.iter_unpack("<HH", data[spans_at + 4 : -12]))


def check(days, minutes, pumps, limit, leak_per_hour=0, siphon_per_hour=0):
    """Checks the proposed table against the true tank, and returns the report."""
    write_gauge("gauge", days, minutes, pumps, limit, leak_per_hour, siphon_per_hour)
    command = [os.environ["PROGRAM"], "rebuild", "gauge", "--out", "proposal"]
    report = subprocess.run(command, check=True, capture_output=True, text=True).stdout
    points, uncalibrated = read_proposal("proposal")

    assert len(points) <= limit
    assert all(a[0] < b[0] and a[1] < b[1] for a, b in zip(points, points[1:]))
    assert all(high <= 3000 or low >= 19000 for low, high in uncalibrated), uncalibrated

    # The old table is out by 890 L above the dent. A steady leak takes its share off the new one.
    errors = [volume / 100 - TRUE[depth] for depth, volume in points if 3000 <= depth <= 19000]
    allowed = 40 + 35000 * leak_per_hour / 1200
    assert max(errors) - min(errors) < allowed, errors
    return report


NO_LOSSES = "Unexplained losses: none found"

report = check(days=30, minutes=15, pumps=255, limit=21)
assert NO_LOSSES in report, report

# The noise in 10,000 short idle periods scatters a leak's rate by 0.6 L an hour, whatever its size.
for rate in (5, 20):
    report = check(days=60, minutes=2, pumps=1, limit=0xFFFF, leak_per_hour=rate)
    assert re.search(r"which may be a slow leak", report), report
    leaked = float(re.search(r"it comes to ([\d,.]+) L over the log", report)[1].replace(",", ""))
    assert abs(leaked / (60 * 24) - rate) < 1.5, report

# A siphon takes 3,600 L in a day, which is 11% of the sales, and within the noise at each reading.
report = check(days=60, minutes=2, pumps=4, limit=40, siphon_per_hour=150)
lost = float(re.search(r"Unexplained losses: ([\d,.]+) L", report)[1].replace(",", ""))
assert 0.9 * 3600 < lost < 3700, report

# A year of readings, one a minute.
report = check(days=365, minutes=1, pumps=12, limit=40)
assert NO_LOSSES in report, report


def audit(loads):
    """Checks the last gauge against these notes, and returns the report's last three sections."""
    write_notes("notes", loads)
    command = [os.environ["PROGRAM"], "rebuild", "gauge", "--out", "proposal", "--notes", "notes"]
    report = subprocess.run(command, check=True, capture_output=True, text=True).stdout
    return [section.replace(",", "").splitlines() for section in report.split("\n\n")[-3:]]


# In an honest year everything agrees, except the one load whose notes say 1,000 L too much.
loads = write_gauge("gauge", 365, 1, 12, 40, leak_per_hour=0, siphon_per_hour=0)
_, deliveries, stock = audit([(loads[0][0], 1000)] + loads)
verdicts = [row.split()[-1] for row in deliveries[2:]]
assert verdicts == ["short"] + ["agrees"] * (len(loads) - 1), deliveries
assert stock[-1].endswith("  agrees"), stock

# A leak of 14,400 L is too steady to list, but nearly all of it is missing from the stock.
losses, _, stock = audit(write_gauge("gauge", 30, 15, 4, 40, leak_per_hour=20, siphon_per_hour=0))
listed, short, left = losses[0].split()[2], stock[2].split()[4], stock[3].split()[3]
assert stock[2].endswith("  short") and abs(float(left) - 14400) < 600, stock
assert f"{float(short) - float(listed):.2f}" == left, (losses, stock)


def tilted(sunk):
    """The litres at each tenth of a millimetre, at a probe at one end, if the other end sinks."""
    slices = [round(sunk * 10 * (i + 0.5) / 20) for i in range(20)]
    top = len(FACTORY) - 1
    return [sum(FACTORY[min(max(d + s, 0), top)] for s in slices) / 20 for d in range(top + 1)]


def errors_against(true, *options):
    """What the proposal for the last gauge is out by at its well-used points, in litres."""
    command = [os.environ["PROGRAM"], "rebuild", "gauge", "--out", "proposal", *options]
    subprocess.run(command, check=True, capture_output=True)
    points, _ = read_proposal("proposal")
    assert all(a[0] < b[0] and a[1] < b[1] for a, b in zip(points, points[1:]))
    return [volume / 100 - true[depth] for depth, volume in points if 3000 <= depth <= 19000]


# With either end sunk, every volume shares the old table's error about the last fuel in the tank,
# until one true volume is known.
for sunk in (80, -80):
    true = tilted(sunk)
    write_gauge("gauge", 30, 15, 4, 40, leak_per_hour=0, siphon_per_hour=0, true=true)
    before = errors_against(true)
    after = errors_against(true, "--known", f"455.5,{true[4555]:.2f}")
    assert min(map(abs, before)) > 100 and max(map(abs, after)) < 5, (before, after)
