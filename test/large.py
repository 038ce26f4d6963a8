#!/usr/bin/env python3
"""Writes a year for a large office, and compares every card, list and day's work with a model.

The model is written from README.md. It names each day by walking through the calendars, and finds
anniversaries by looking those names up. To try another size, pass the number of departed.
"""
import collections, csv, datetime, html, json, os, pathlib, random, re, subprocess, sys, time

DEPARTED = int(sys.argv[1]) if len(sys.argv) > 1 else 30_000
DAY = datetime.timedelta(1)
YEAR = 2024  # Its February and its Fasli year both have a leap day.
sample = pathlib.Path(__file__).parent.parent / "sample"
temple = json.loads((sample / "temple.json").read_text())
observances = {each["name"]: each for each in temple["observances"]}
boundaries = {each["name"]: each["day_begins"] for each in temple["day_boundaries"]}


def walk(calendar):
    """Maps civil dates to (year, mah, roj), where mah 12 has the additional days."""
    reference = datetime.date.fromisoformat(calendar["reference"]["begins"])
    has_leap = "leap" in calendar
    date = reference.replace(year=reference.year - 100) if has_leap else reference - 36500 * DAY
    year, number, dates = calendar["reference"]["year"] - 100, 0, {}
    while date.year <= YEAR + 1:
        dates[date] = (year, *divmod(number, 30))
        date, number = date + DAY, number + 1
        if (date.month, date.day) == (reference.month, reference.day) if has_leap else number == 365:
            year, number = year + 1, 0
    return dates


def day_name(calendar, mah, roj):
    if mah < 12:
        return f"Roj {calendar['roj_names'][roj]}, Mah {calendar['mah_names'][mah]}"
    return calendar["additional_day_names"][roj] if roj < 5 else calendar["leap"]["day_name"]


for calendar in temple["calendars"]:
    calendar["dates"] = walk(calendar)
    calendar["civil"] = {named: date for date, named in calendar["dates"].items()}


def anniversaries(calendar, custom, died, unit):
    """Yields (count, date) for the anniversaries that are near the year."""
    year, mah, roj = calendar["dates"][died]
    civil = calendar["civil"]
    if unit == "day":
        yield from ((count, died + (count - 1) * DAY) for count in range(1, 31))
        return
    middle = calendar["dates"][datetime.date(YEAR, 7, 1)][0]
    for later in range(middle - 2, middle + 2):
        if unit == "month":
            kept_on = roj if mah < 12 else custom["monthly_roj_for_additional_days"] - 1
            for month in range(12):
                yield (later - year) * 12 + month - min(mah, 11), civil.get((later, month, kept_on))
        elif (later, mah, roj) in civil or (mah, roj) != (12, 5):
            yield later - year, civil.get((later, mah, roj))
        elif custom["missing_leap_day"] == "day_before":
            yield later - year, civil.get((later, 12, 4))
        else:
            yield later - year, civil.get((later + 1, 0, 0))


def prayers(calendar, custom, died, name):
    """Yields (date, label) for one observance in the year."""
    eve, unit, counts = re.fullmatch(r"(eve of |)(\w+?)s? (.*)", observances[name]["when"]).groups()
    runs = [(int(run.split("-")[0]), int(run.split("-")[-1] or 9999)) for run in counts.split(", ")]
    for count, date in anniversaries(calendar, custom, died, unit):
        if date and any(first <= count <= last for first, last in runs):
            date -= DAY * bool(eve)
            if date.year == YEAR:
                yield date, f"{name} ({eve}{unit} {count})"


def prayer_day(custom, date, clock):
    times = boundaries[custom["day_boundary"]]
    begins = times[max(key for key in times if key <= date.strftime("%m-%d"))]
    return date - DAY if clock < begins else date


rng = random.Random(1)
families = [
    (f"F{number}", f"Surname {number}", rng.choice(temple["calendars"]), rng.choice(temple["customs"]))
    for number in range(DEPARTED // 3)
]
records, undecided, on_cards, on_lists = [], [], [], []
minutes = collections.Counter()
for number in range(DEPARTED):
    family, surname, calendar, custom = rng.choice(families)
    label, name = f"{surname} ({family})", f"D'Souza & <{number}>, બહેદીન"
    date = datetime.date(YEAR, 12, 31) - rng.randrange(rng.choice([800, 35_000])) * DAY
    if number % 5 == 0:  # These are near the additional days.
        date = calendar["civil"][calendar["dates"][date][0], 0, 0] - rng.randrange(-2, 8) * DAY
    clock = "" if number % 40 == 0 else f"{rng.randrange(24):02}:{rng.randrange(60):02}"
    asked = rng.sample(sorted(observances), rng.choice([0, 0, 0, 2, len(observances)]))
    records.append([family, name, date, clock, "", "", "", ";".join(asked)])

    died = prayer_day(custom, date, clock or "00:00")
    if died != prayer_day(custom, date, clock or "23:59"):
        undecided.append(number + 2)
        continue
    for observance in asked or custom["observances"]:
        for day, kept in prayers(calendar, custom, died, observance):
            named = day_name(calendar, *calendar["dates"][day][1:])
            on_cards.append((label, f"{day:%a %d %b %Y}", named, kept, name))
            on_lists.append((f"{day:%A} {day.day} {day:%B %Y}", kept, name, label, calendar["name"]))
            minutes[str(day)] += observances[observance]["minutes"]


def write_csv(name, header, rows):
    with open(f"office/{name}", "w", newline="", encoding="utf-8") as file:
        csv.writer(file).writerows([header.split()] + rows)


os.makedirs("office", exist_ok=True)
pathlib.Path("office/temple.json").write_bytes((sample / "temple.json").read_bytes())
write_csv("families.csv", "family name calendar custom",
          [[family, name, calendar["name"], custom["name"]] for family, name, calendar, custom in families])
write_csv("departed.csv", "family name date time roj mah year observances", records)

started = time.monotonic()
run = subprocess.run([os.environ["PROGRAM"], "office", "write", "out", "--year", str(YEAR)],
                     capture_output=True, encoding="utf-8")
print(f"{DEPARTED} departed and {len(on_cards)} prayers took {time.monotonic() - started:.1f} s")
assert run.returncode == 3, run.stderr[:1000]
assert sorted(map(int, re.findall(r"row (\d+): on which day", run.stderr))) == undecided


def written(name):
    return pathlib.Path("out", name).read_text(encoding="utf-8")


def printed_rows(name):
    for section in written(name).split("<section>")[1:]:
        title = re.search("<h1>(.*?)</h1>", section)[1]
        for row in re.findall("<tr><td>(.*?)</td></tr>", section):
            yield tuple(map(html.unescape, [title, *row.split("</td><td>")]))


for name, expected in [("cards.html", on_cards), ("lists.html", on_lists)]:
    found, wanted = collections.Counter(printed_rows(name)), collections.Counter(expected)
    assert found == wanted, (name, list(found - wanted)[:3], list(wanted - found)[:3])
    assert max(found.values()) == 1

listed = collections.defaultdict(collections.Counter)
for title, kept, *_ in on_lists:
    listed[title][kept.split(" (")[0]] += 1

cells = re.findall("<td id='(.*?)'>(.*?)</td>", written("work.html"))
assert len(cells) == 366
for date, cell in cells:
    day = datetime.date.fromisoformat(date)
    counts = listed[f"{day:%A} {day.day} {day:%B %Y}"]
    assert {name: int(count) for count, name in re.findall(r"(\d+) × (.*?)</p>", cell)} == counts, date
    total = sum(counts.values())
    assert f">{total:,} prayers, {minutes[date] // 60}h {minutes[date] % 60:02}m<" in cell, date
