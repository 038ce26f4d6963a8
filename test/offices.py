"""Draws offices for large.py, and writes their files in office/."""
import collections, csv, datetime, itertools, json, os, pathlib, random

from model import DAY, Calendar, Custom, Family, Person, applies_when_forgotten

Record = collections.namedtuple("Record", "family name date time roj mah year observances until")
# `cells` has the ones that a Record fills in for the death. `days` and `same_roj` are as in a Person.
Death = collections.namedtuple("Death", "kind cells days same_roj", defaults=[None])
BLANK = Record(*[""] * len(Record._fields))
rng = random.Random(1)


def sample_temple():
    return json.loads((pathlib.Path(__file__).parent.parent / "sample/temple.json").read_text())


def unusual_temple():
    """Adds the kinds of rule that the sample lacks."""
    temple = sample_temple()
    fasli = temple["calendars"][2]
    cycle = {"cycle": {"years": 9, "leap_years": [1392, 1406]}}
    temple["calendars"] += [
        dict(fasli, name="Cyclic", reference={"year": 1390, "begins": "2020-12-30"},
             leap={"rule": cycle, "day_name": "Leap Gatha"}, roj_names=fasli["roj_names"][::-1]),
        dict(fasli, name="Winter", reference={"year": 3760, "begins": "2022-01-20"}),
    ]
    temple["day_boundaries"].append({"name": "uneven", "day_begins": {
        "07-01": "23:59", "01-01": "18:00", "02-29": "04:00", "03-01": "00:01", "12-31": "21:30"}})
    temple["observances"][3:3] = [
        {"name": "Fortieth", "when": "days 40, 364-367", "minutes": 0},
        {"name": "Monthly Eve", "when": "eve of months 1-14, 12, 600-", "minutes": 7},
        {"name": "Yearly Eve", "when": "eve of years 1-3, 25-", "minutes": 601, "per": "family"},
        {"name": "Lamp", "when": "days 2, 34000-", "minutes": 1, "per": "family"},
        {"name": "Long Muktad", "when": "years 1-2, 30", "minutes": 11, "per": "person",
         "fixed": {"from": {"mah": 12, "roj": 25}, "to": {"mah": 1, "roj": 7}, "after_day": 365}},
        {"name": "Year's End", "when": "years 2-", "minutes": 5,
         "fixed": {"from": {"additional": 5}, "to": {"additional": 6}, "after_day": 1}},
        {"name": "All Year", "when": "year 1", "minutes": 2, "per": "family",
         "fixed": {"from": {"additional": 1}, "to": {"mah": 12, "roj": 30}, "after_day": 2}},
    ]
    temple["customs"].append({
        "name": "Unusual", "day_boundary": "uneven", "monthly_roj_for_additional_days": 30,
        "missing_leap_day": "day_after", "observances": ["Yearly Eve", "Baj", "Fortieth", "Sarosh", "Muktad"]})
    return temple


class Office:
    def __init__(self, temple, departed):
        self.temple, self.kinds = temple, collections.Counter()
        self.with_nothing_to_keep = {}  # What these rows asked for, before they were given more.
        self.choices_of_three = itertools.cycle([None, 0, 1, 2])
        self.calendars = [Calendar(entry) for entry in temple["calendars"]]
        customs = [Custom(entry, temple) for entry in temple["customs"]]
        self.families = [
            Family(f"F{n}", f"Surname {n}", f"Surname {n} (F{n})",
                   rng.choice(self.calendars), rng.choice(customs), [])
            for n in rng.sample(range(departed), departed // 3)]
        self.records = {row: self.draw_record(row) for row in range(2, departed + 2)}

        os.makedirs("office", exist_ok=True)
        pathlib.Path("office/temple.json").write_text(json.dumps(temple))
        write_csv("families.csv", ["family", "name", "calendar", "custom"],
                  [[f.id, f.surname, f.calendar.name, f.custom.name] for f in self.families])
        write_departed(self.records)

    def draw_record(self, row):
        """Adds a person to one of the families, and returns their row of departed.csv."""
        family = rng.choice(self.families)
        death = self.draw_death(family, row)
        self.kinds[death.kind] += 1
        self.kinds["leap day"] += any(family.calendar.named[day][1:] == (12, 5) for day in death.days)

        asked, usual = self.draw_observances(family.custom, death, row)
        until = draw_until(family.calendar, death.days) if one_in(5) else None
        person = Person(row, f"D'Souza & <{row}>, બહેદીન", death.days, death.same_roj, asked + usual, until)
        family.departed.append(person)
        return BLANK._replace(family=family.id, name=person.name, observances=";".join(asked), until=until or "",
                              **death.cells)

    def draw_death(self, family, row):
        date = draw_date(family, row)
        time = draw_time(family.custom, date)
        days = family.custom.possible_days(date, time)
        death = Death(f"{len(days)} possible", dict(date=date, time=time), days)

        chosen = rng.randrange(len(days)) if one_in(3) else None
        if len(days) == 3:  # These are too rare to leave to chance.
            chosen = next(self.choices_of_three)
        if chosen is not None:
            death = draw_decided(family.calendar, death, chosen)
        if len(death.days) < 3 and one_in(12):
            death = draw_forgotten(family.calendar, death.days[0])
        return death

    def draw_observances(self, custom, death, row):
        """Returns the names in the row, and the usual observances that those bring with them."""
        allowed = [each["name"] for each in self.temple["observances"]
                   if death.days or applies_when_forgotten(each, death.same_roj)]
        names = allowed + ["usual"]
        asked = rng.sample(names, rng.choice([0, 0, 0, 2, len(names)]))
        usual = custom.observances if "usual" in asked or not asked else []
        if not any(name in asked + usual for name in allowed):
            self.with_nothing_to_keep[row] = ";".join(asked)
            asked = ["usual", rng.choice(allowed)]
        return asked, usual


def one_in(n):
    return rng.randrange(n) == 0


def draw_date(family, row):
    date = datetime.date(2024, 12, 31) - rng.randrange(rng.choice([800, 35_000])) * DAY
    if row % 5 == 0:  # These are near the additional days.
        return family.calendar.civil[family.calendar.named[date][0], 0, 0] - rng.randrange(-2, 8) * DAY
    if row % 5 == 1:  # On these, the next day may begin at another time.
        month, day = map(int, rng.choice(list(family.custom.times)).split("-"))
        return datetime.date(date.year // 4 * 4, month, day) - rng.randrange(2) * DAY
    return date


def draw_time(custom, date):
    """Returns an exact time, a range or none, and favors the minutes at which a day begins."""
    def clock(moment, minutes):
        return f"{moment + datetime.timedelta(minutes=minutes):%H:%M}"

    start, next_start = custom.day_begins(date), custom.day_begins(date + DAY)
    exact, other = clock(start, rng.randrange(1440)), clock(start, rng.randrange(1440))
    near, near_next = clock(start, rng.randrange(-2, 2)), clock(next_start, rng.randrange(-2, 2))
    return rng.choice([exact] * 4 + [near, "", "unknown", f"{exact}-{other}", f"{near}-{near_next}"])


def draw_decided(calendar, death, chosen):
    """Names one of the death's possible days by its roj, beside the date and time or in their place."""
    day = death.days[chosen]
    roj, mah, year = calendar.cells(day)
    if len(death.days) < 3 and one_in(3):
        return Death("by roj" if mah else "by additional day", dict(roj=roj, mah=mah, year=year), [day])
    cells = dict(death.cells, roj=roj, mah=mah, year=rng.choice([year, ""]))
    return Death(f"chose {chosen + 1} of {len(death.days)}", cells, [day])


def draw_forgotten(calendar, day):
    """Forgets the year of a death on this day, and sometimes its roj and mah too."""
    same_roj = rng.choice([day, day, None])
    roj, mah, _ = calendar.cells(same_roj) if same_roj else ("", "", "")
    kind = "no roj" if not roj else "forgotten" if mah else "forgotten additional day"
    return Death(kind, dict(roj=roj, mah=mah, year=rng.choice(["unknown", "Unknown"])), [], same_roj)


def draw_until(calendar, days):
    """Favors the days around Muktad and around an anniversary, in the years that are written."""
    anywhere = datetime.date(2022, 12, 1) + rng.randrange(1200) * DAY
    year = calendar.named[anywhere][0]
    choices = [anywhere, calendar.civil[year, 0, 0] + rng.randrange(-13, 9) * DAY]
    if not days:
        return rng.choice(choices)
    anniversary = calendar.civil.get((year, *calendar.named[days[0]][1:]), anywhere)
    choices += [day + rng.randrange(-2, 3) * DAY for day in (anniversary, days[0])]
    return max(days[0], rng.choice(choices))


def write_csv(name, header, rows):
    with open(f"office/{name}", "w", newline="", encoding="utf-8") as file:
        csv.writer(file).writerows([header, *rows])


def write_departed(records):
    write_csv("departed.csv", Record._fields, records.values())
