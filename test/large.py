#!/usr/bin/env python3
"""Writes years for large offices, and compares all that's on each page, in order, with model.py.

To try another size, pass the number of departed.
"""
import collections, csv, datetime, html, itertools, json, os, pathlib, random, re, subprocess, sys, time

sys.dont_write_bytecode = True
import model
from model import DAY, Calendar, Custom, Family, Person, applies_when_forgotten

DEPARTED = int(sys.argv[1]) if len(sys.argv) > 1 else 30_000
rng = random.Random(1)


def sample_temple():
    return json.loads((pathlib.Path(__file__).parent.parent / "sample/temple.json").read_text())


def unusual_temple():
    """Adds the kinds of rule that the sample lacks."""
    temple = sample_temple()
    fasli = temple["calendars"][2]
    cycle = {"cycle": {"years": 9, "leap_years": [1392, 1406]}}
    temple["calendars"] += [
        dict(fasli, name="Cyclic", reference={"year": 1390, "begins": "2020-12-30"},
             leap={"rule": cycle, "day_name": "Leap Gatha"}, roj_names=fasli["roj_names"][::-1]),
        dict(fasli, name="Winter", reference={"year": 3760, "begins": "2022-01-20"}),
    ]
    temple["day_boundaries"].append({"name": "uneven", "day_begins": {
        "07-01": "23:59", "01-01": "18:00", "02-29": "04:00", "03-01": "00:01", "12-31": "21:30"}})
    temple["observances"][3:3] = [
        {"name": "Fortieth", "when": "days 40, 364-367", "minutes": 0},
        {"name": "Monthly Eve", "when": "eve of months 1-14, 12, 600-", "minutes": 7},
        {"name": "Yearly Eve", "when": "eve of years 1-3, 25-", "minutes": 601, "per": "family"},
        {"name": "Lamp", "when": "days 2, 34000-", "minutes": 1, "per": "family"},
        {"name": "Long Muktad", "when": "years 1-2, 30", "minutes": 11, "per": "person",
         "fixed": {"from": {"mah": 12, "roj": 25}, "to": {"mah": 1, "roj": 7}, "after_day": 365}},
        {"name": "Year's End", "when": "years 2-", "minutes": 5,
         "fixed": {"from": {"additional": 5}, "to": {"additional": 6}, "after_day": 1}},
        {"name": "All Year", "when": "year 1", "minutes": 2, "per": "family",
         "fixed": {"from": {"additional": 1}, "to": {"mah": 12, "roj": 30}, "after_day": 2}},
    ]
    temple["customs"].append({
        "name": "Unusual", "day_boundary": "uneven", "monthly_roj_for_additional_days": 30,
        "missing_leap_day": "day_after", "observances": ["Yearly Eve", "Baj", "Fortieth", "Sarosh", "Muktad"]})
    return temple


class Office:
    """Draws families and records for a temple, and writes its files in office/."""

    def __init__(self, temple, departed):
        self.temple, self.kinds = temple, collections.Counter()
        self.with_nothing_to_keep = {}  # What these rows asked for, before they were given more.
        self.choices_of_three = itertools.cycle([None, 0, 1, 2])
        self.calendars = [Calendar(entry) for entry in temple["calendars"]]
        customs = [Custom(entry, temple) for entry in temple["customs"]]
        self.families = [
            Family(f"F{n}", f"Surname {n}", f"Surname {n} (F{n})",
                   rng.choice(self.calendars), rng.choice(customs), [])
            for n in rng.sample(range(departed), departed // 3)]
        self.records = [self.draw_record(row) for row in range(2, departed + 2)]

        os.makedirs("office", exist_ok=True)
        pathlib.Path("office/temple.json").write_text(json.dumps(temple))
        write_csv("families.csv", "family name calendar custom",
                  [[f.id, f.surname, f.calendar.name, f.custom.name] for f in self.families])
        write_departed(self.records)

    def draw_record(self, row):
        family = rng.choice(self.families)
        calendar, custom = family.calendar, family.custom
        date = datetime.date(2024, 12, 31) - rng.randrange(rng.choice([800, 35_000])) * DAY
        if row % 5 == 0:  # These are near the additional days.
            date = calendar.civil[calendar.named[date][0], 0, 0] - rng.randrange(-2, 8) * DAY
        elif row % 5 == 1:  # On these, the next day may begin at another time.
            month, day = map(int, rng.choice(list(custom.times)).split("-"))
            date = datetime.date(date.year // 4 * 4, month, day) - rng.randrange(2) * DAY

        def clock(moment, minutes):
            return f"{moment + datetime.timedelta(minutes=minutes):%H:%M}"

        start, next_start = custom.day_begins(date), custom.day_begins(date + DAY)
        exact, other = clock(start, rng.randrange(1440)), clock(start, rng.randrange(1440))
        near, near_next = clock(start, rng.randrange(-2, 2)), clock(next_start, rng.randrange(-2, 2))
        written = rng.choice([exact] * 4 + [near, "", "unknown", f"{exact}-{other}", f"{near}-{near_next}"])
        days = custom.possible_days(date, written)
        cells, kind = [date, written, "", "", ""], f"{len(days)} possible"
        chosen = rng.randrange(len(days)) if rng.randrange(3) == 0 else None
        if len(days) == 3:  # These are too rare to leave to chance.
            chosen = next(self.choices_of_three)
        if chosen is not None:
            roj, mah, year = calendar.cells(days[chosen])
            if len(days) < 3 and rng.randrange(3) == 0:
                cells, kind = ["", "", roj, mah, year], "by roj" if mah else "by additional day"
            else:
                cells, kind = [date, written, roj, mah, rng.choice([year, ""])], f"chose {chosen + 1} of {len(days)}"
            days = [days[chosen]]

        same_roj, allowed = None, self.temple["observances"]
        if len(days) < 3 and rng.randrange(12) == 0:
            same_roj, days = rng.choice([days[0], days[0], None]), []
            roj, mah, _ = calendar.cells(same_roj) if same_roj else ("", "", "")
            cells = ["", "", roj, mah, rng.choice(["unknown", "Unknown"])]
            kind = "no roj" if not roj else "forgotten" if mah else "forgotten additional day"
            allowed = [each for each in allowed if applies_when_forgotten(each, same_roj)]

        self.kinds[kind] += 1
        self.kinds["leap day"] += any(calendar.named[day][1:] == (12, 5) for day in days)
        names = [each["name"] for each in allowed] + ["usual"]
        asked = rng.sample(names, rng.choice([0, 0, 0, 2, len(names)]))
        usual = custom.observances if "usual" in asked or not asked else []
        if not any(each["name"] in asked + usual for each in allowed):
            self.with_nothing_to_keep[row] = ";".join(asked)
            asked = ["usual", rng.choice(allowed)["name"]]
        until = self.draw_until(calendar, days) if rng.randrange(5) == 0 else None
        person = Person(row, f"D'Souza & <{row}>, બહેદીન", days, same_roj, asked + usual, until)
        family.departed.append(person)
        return [family.id, person.name, *cells, ";".join(asked), until or ""]

    def draw_until(self, calendar, days):
        """Favors the days around Muktad and around an anniversary, in the years that are written."""
        anywhere = datetime.date(2022, 12, 1) + rng.randrange(1200) * DAY
        year = calendar.named[anywhere][0]
        choices = [anywhere, calendar.civil[year, 0, 0] + rng.randrange(-13, 9) * DAY]
        if not days:
            return rng.choice(choices)
        anniversary = calendar.civil.get((year, *calendar.named[days[0]][1:]), anywhere)
        choices += [day + rng.randrange(-2, 3) * DAY for day in (anniversary, days[0])]
        return max(days[0], rng.choice(choices))


def write_csv(name, header, rows):
    with open(f"office/{name}", "w", newline="", encoding="utf-8") as file:
        csv.writer(file).writerows([header.split()] + rows)


def write_departed(records):
    write_csv("departed.csv", "family name date time roj mah year observances until", records)


def run(*arguments):
    return subprocess.run([os.environ["PROGRAM"], "office", *map(str, arguments)],
                          capture_output=True, encoding="utf-8")


def written(name):
    return pathlib.Path("out", name).read_text(encoding="utf-8")


def expect_same(what, found, wanted):
    for at, (one, other) in enumerate(zip(found, wanted)):
        assert one == other, f"{what}, item {at}: found {one}, but wanted {other}"
    assert len(found) == len(wanted), f"{what}: found {len(found)} items, but wanted {len(wanted)}"


def check_sheets(name, sheets):
    sections = written(name).split("<section>")[1:]
    assert len(sections) == len(sheets), name
    for section, sheet in zip(sections, sheets):
        def each(pattern):
            return [html.unescape(text) for text in re.findall(pattern, section)]

        where = f"{name}, {sheet.title}"
        expect_same(where, each("<h1>(.*?)</h1>") + each("<p>(.*?)</p>"), [sheet.title] + sheet.details)
        expect_same(where, each("<td class='warning'[^>]*>(.*?)</td>"), sheet.warnings)
        rows = [tuple(row.split("</td><td>")) for row in each("<tr><td>(.*?)</td></tr>")]
        expect_same(where, rows, sheet.rows)
        assert len(set(rows)) == len(rows), where


def check_work(temple, lists):
    days, months = model.work(temple, lists)
    page = written("work.html")
    cells = re.findall("<td id='(.*?)'>(.*?)</td>", page)
    expect_same("work", [(day, re.findall("<p[^>]*>(.*?)</p>", html.unescape(cell))) for day, cell in cells], days)
    expect_same("months", re.findall("<h1>(.*?)</h1>\n<p>.*: (.*?)</p>", page), months)


def check_printed(result, sheet):
    """Compares what `card` or `list` printed."""
    heading, table = result.stdout.split("\n\n")
    expect_same(sheet.title, heading.splitlines(), [sheet.title] + sheet.details + sheet.warnings)
    expect_same(sheet.title, [tuple(re.split("  +", line)) for line in table.splitlines()[1:]], sheet.rows)


def check_year(office, year, calendar=None):
    options = ["--year", year]
    first, last = datetime.date(year, 1, 1), datetime.date(year, 12, 31)
    if calendar:
        options += ["--calendar", calendar.name]
        first, last = calendar.civil[year, 0, 0], calendar.civil[year + 1, 0, 0] - DAY

    started = time.monotonic()
    result = run("write", "out", *options)
    print(f"{first} to {last}, for {len(office.records)} departed, took {time.monotonic() - started:.1f} s")
    assert result.returncode == 3, result.stderr[:1000]
    expect_same("questions", result.stderr.splitlines(), model.questions(office.families).splitlines())
    assert written("questions.txt") == result.stderr

    cards, lists = model.sheets(office.temple, office.calendars, office.families, first, last)
    check_sheets("cards.html", cards)
    check_sheets("lists.html", list(lists.values()))
    check_work(office.temple, lists)

    for day in first, last:
        check_printed(run("list", day), lists[day])
    pairs = list(zip(office.families, cards))
    with_omissions = [(family, card) for family, card in pairs if any("left out" in line for line in card.warnings)]
    for family, card in rng.sample(pairs, 5) + rng.sample(with_omissions, 3):
        result = run("card", family.id, *options)
        assert result.returncode == 3 * any(map(model.is_undecided, family.departed)), family.id
        check_printed(result, card)


def check_early_deaths(office):
    """Drops the hundreds from a third of the years, and expects just those rows to be reported."""
    records, spoiled = [list(record) for record in office.records], []
    for row, record in enumerate(records, 2):
        if rng.randrange(3) == 0 and str(record[6]).lower() != "unknown":
            if record[2]:
                record[2] = "00" + str(record[2])[2:]
            else:
                record[6] %= 100
            spoiled.append(row)

    write_departed(records)
    cards = written("cards.html")
    result = run("write", "out", "--year", 2025)
    assert (result.returncode, result.stdout) == (1, "") and written("cards.html") == cards
    expect_same("early deaths", result.stderr.splitlines(),
                [f"departed.csv, row {row}: the death is before 1500, so check its year" for row in spoiled])


def check_nothing_to_keep(office):
    """Leaves some forgotten years with no observance that applies, and expects just those to be reported."""
    records = [list(record) for record in office.records]
    for row, asked in office.with_nothing_to_keep.items():
        records[row - 2][7] = asked

    write_departed(records)
    result = run("check")
    assert (result.returncode, result.stdout) == (1, "")
    expect_same("nothing to keep", [line.split(", since")[0] for line in result.stderr.splitlines()],
                [f"departed.csv, row {row}: there's nothing to keep" for row in office.with_nothing_to_keep])


def check_mistakes(office):
    """Spoils a third of the rows, and expects each of those to be reported once."""
    records, spoiled = [list(record) for record in office.records], []
    for row, record in enumerate(records, 2):
        if rng.randrange(3) == 0:
            column = rng.choice([0, 2, 4, 5, 6, 7, 8, 9])  # Column 9 is one too many.
            record[column:column + 1] = ["?"]
            spoiled.append(row)

    write_departed(records)
    result = run("check")
    assert (result.returncode, result.stdout) == (1, "")
    expect_same("mistakes", [line.split(":")[0] for line in result.stderr.splitlines()],
                [f"departed.csv, row {row}" for row in spoiled])


office = Office(sample_temple(), DEPARTED)
check_year(office, 2024)  # Its February and its Fasli year both have a leap day.
check_early_deaths(office)
check_nothing_to_keep(office)
check_mistakes(office)

office = Office(unusual_temple(), 6000)
rare = ["3 possible", "chose 1 of 3", "chose 2 of 3", "chose 3 of 3", "by additional day", "leap day",
        "forgotten", "forgotten additional day", "no roj"]
assert all(office.kinds[kind] > 0 for kind in rare), office.kinds
shahenshahi, _, _, cyclic, _ = office.calendars
check_year(office, 2023)
check_year(office, 1392, cyclic)  # This one has a leap day, and the next one doesn't.
check_year(office, 1393, cyclic)
check_year(office, 1393, shahenshahi)
