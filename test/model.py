"""A plain model of the program, written from README.md and NOTES.md, for large.py to compare with.

It names each day by walking through the calendars, and finds anniversaries by looking those names
up. A day's name is (year, mah, roj), counted from 0, where mah 12 has the additional days.
"""
import bisect, calendar as civil, collections, datetime, functools, re

DAY = datetime.timedelta(1)

Family = collections.namedtuple("Family", "id surname label calendar custom departed")
# A forgotten death has no possible days. If its roj is known, `same_roj` is some date that has it.
Person = collections.namedtuple("Person", "row name days same_roj observances until")
Sheet = collections.namedtuple("Sheet", "title details warnings rows")
# `position` is the observance's in the temple's list, and `days` are those of the keeping that are in the period.
Prayer = collections.namedtuple("Prayer", "position name which keeping days person")
# What a period has for one family: its prayers, (day, person) for each warning, and (name, person) for each omission.
Expansion = collections.namedtuple("Expansion", "family prayers in_doubt omissions")


class Calendar:
    """Covers 110 years before the reference year, and 10 after it."""

    def __init__(self, entry):
        self.entry, self.name, self.named = entry, entry["name"], {}
        year = entry["reference"]["year"]
        date = datetime.date.fromisoformat(entry["reference"]["begins"])
        first = year - 110
        while year > first:
            year -= 1
            date -= DAY * (365 + self.is_leap(year, date - 366 * DAY))
        for year in range(first, first + 120):
            for number in range(365 + self.is_leap(year, date)):
                self.named[date] = (year, *divmod(number, 30))
                date += DAY
        self.civil = {name: date for date, name in self.named.items()}

    def is_leap(self, year, begins):
        """`begins` may be a day early, so no Gregorian year may begin beside a 29 February."""
        rule = self.entry.get("leap", {}).get("rule")
        if rule == "gregorian":
            return any(civil.isleap(each) and 0 <= (datetime.date(each, 2, 29) - begins).days < 366
                       for each in (begins.year, begins.year + 1))
        cycle = rule["cycle"] if rule else {"years": 1, "leap_years": []}
        return year % cycle["years"] in [each % cycle["years"] for each in cycle["leap_years"]]

    def cells(self, date):
        """Returns the roj, mah and year, as departed.csv has them."""
        year, mah, roj = self.named[date]
        if mah < 12:
            return self.entry["roj_names"][roj], self.entry["mah_names"][mah], year
        leap_day = self.entry.get("leap", {}).get("day_name")
        return (self.entry["additional_day_names"] + [leap_day])[roj], "", year

    def day_name(self, date):
        roj, mah, _ = self.cells(date)
        return f"Roj {roj}, Mah {mah}" if mah else roj

    def date_name(self, date):
        return f"{self.day_name(date)}, {self.named[date][0]}"


class Custom:
    def __init__(self, entry, temple):
        self.name, self.observances = entry["name"], entry["observances"]
        self.monthly_roj = entry["monthly_roj_for_additional_days"] - 1
        self.missing_leap_day = entry["missing_leap_day"]
        [self.times] = [each["day_begins"] for each in temple["day_boundaries"]
                        if each["name"] == entry["day_boundary"]]

    @functools.cache
    def day_begins(self, date):
        clock = self.times[max(key for key in self.times if key <= f"{date:%m-%d}")]
        return moment(date, clock)

    def possible_days(self, date, time):
        """Returns the prayer days that have a minute in common with a row's date and time."""
        clocks = ("00:00-23:59" if time in ("", "unknown") else time).split("-")
        earliest, latest = moment(date, clocks[0]), moment(date, clocks[-1])
        if len(clocks) == 2 and latest <= earliest:
            latest += DAY
        return [day for day in (date - DAY, date, date + DAY)
                if self.day_begins(day) <= latest and earliest < self.day_begins(day + DAY)]


def moment(date, clock):
    return datetime.datetime.combine(date, datetime.time.fromisoformat(clock))


def anniversaries(calendar, custom, died, unit, first, last):
    """Yields (count, date) for the anniversaries from `first` to `last`, and some near them."""
    year, mah, roj = calendar.named[died]
    dates = calendar.civil
    if unit == "day":
        counts = range(max(1, (first - died).days), (last - died).days + 2)
        yield from ((count, died + (count - 1) * DAY) for count in counts)
        return
    for later in range(calendar.named[first][0] - 1, calendar.named[last][0] + 2):
        if unit == "month":
            kept_on = roj if mah < 12 else custom.monthly_roj
            for month in range(12):
                yield (later - year) * 12 + month - min(mah, 11), dates[later, month, kept_on]
        elif (later, mah, roj) in dates:
            yield later - year, dates[later, mah, roj]
        elif custom.missing_leap_day == "day_before":
            yield later - year, dates[later, 12, 4]
        else:
            yield later - year, dates[later + 1, 0, 0]


@functools.cache
def parse_when(when):
    """Returns the words "eve of " or none, the unit, and the counts up to 40,000."""
    eve, unit, runs = re.fullmatch(r"(eve of |)(\w+?)s? (.*)", when).groups()
    ends = [run.split("-") for run in runs.split(", ")]
    return eve, unit, {n for run in ends for n in range(int(run[0]), int(run[-1] or 40_000) + 1)}


@functools.cache
def keepings(calendar, start, end):
    """Returns the days of each keeping, found by walking on from each day that's named `start`."""
    found = []
    for date, name in calendar.named.items():
        if name[1:] != start:
            continue
        days = [date]
        while (after := calendar.named.get(days[-1] + DAY)) and not (
                after[1:] == (0, 0) if end == (12, 5) else calendar.named[days[-1]][1:] == end):
            days.append(days[-1] + DAY)
        found.append(tuple(days))
    return found


def fixed_keepings(calendar, fixed):
    return keepings(calendar, *(
        (12, end["additional"] - 1) if "additional" in end else (end["mah"] - 1, end["roj"] - 1)
        for end in (fixed["from"], fixed["to"])))


def kept(calendar, custom, died, observance, first, last):
    """Yields (count, days) for each time that an observance comes round, from `first` to `last`."""
    eve, unit, _ = parse_when(observance["when"])
    if fixed := observance.get("fixed"):
        every = fixed_keepings(calendar, fixed)
        too_soon = bisect.bisect(every, fixed["after_day"], key=lambda days: (days[0] - died).days + 1)
        at = bisect.bisect_left(every, first, key=lambda days: days[-1])
        while every[at][0] <= last:
            yield at - too_soon + 1, every[at]
            at += 1
        return
    for count, date in anniversaries(calendar, custom, died, unit, first, last):
        if first <= (day := date - DAY * bool(eve)) <= last:
            yield count, (day,)


def prayers(calendar, custom, died, observance, first, last):
    """Yields (which, days) for one observance, such as "year 2" and all the days of its keeping."""
    eve, unit, counts = parse_when(observance["when"])
    if unit == "day" and (first - died).days >= max(counts):
        return
    for count, days in kept(calendar, custom, died, observance, first, last):
        if count in counts:
            yield f"{eve}{unit} {count}", days


def applies_when_forgotten(observance, has_roj):
    has_no_end = any(run.endswith("-") for run in observance["when"].split(", "))
    return has_no_end and (has_roj or "fixed" in observance)


def forgotten_prayers(calendar, custom, same_roj, observance, first, last):
    """The same for a forgotten year. `same_roj` is any date with the death's roj and mah, or None."""
    eve, unit, _ = parse_when(observance["when"])
    if applies_when_forgotten(observance, same_roj):
        died = same_roj if same_roj and unit != "day" else first
        for _, days in kept(calendar, custom, died, observance, first, last):
            yield f"{eve}every {unit}", days


def ending_by(until, found):
    """Nobody is listed after their `until`, and a keeping has all its days or none."""
    return [(which, days) for which, days in found if not until or all(day <= until for day in days)]


def booked_in_part(until, found, first, last):
    """Returns the keepings that end after `until`, and have a day from `first` to `last` on or before it."""
    return [days for _, days in found
            if days[-1] > until and any(first <= day <= last and day <= until for day in days)]


def prayers_for(person, family, observance, first, last):
    """Returns the prayers that are certain, and those that depend on the office's decision."""
    if not person.days:
        found = forgotten_prayers(family.calendar, family.custom, person.same_roj, observance, first, last)
        return ending_by(person.until, found), []
    choices = [set(ending_by(person.until, prayers(family.calendar, family.custom, died, observance, first, last)))
               for died in person.days]
    certain = set.intersection(*choices) if len(choices) == 1 or "fixed" in observance else set()
    return certain, set.union(*choices) - certain


def expand(temple, family, first, last):
    due, in_doubt, omissions = [], [], []
    for person in family.departed:
        doubtful_days = set()
        for position, observance in enumerate(temple["observances"]):
            name = observance["name"]
            if name not in person.observances:
                continue
            certain, doubtful = prayers_for(person, family, observance, first, last)
            due += [Prayer(position, name, which, keeping, [day for day in keeping if first <= day <= last], person)
                    for which, keeping in certain]
            doubtful_days |= {day for _, keeping in doubtful for day in keeping if first <= day <= last}
            if person.until:
                without_until, _ = prayers_for(person._replace(until=None), family, observance, first, last)
                omissions += [(name, person) for _ in booked_in_part(person.until, without_until, first, last)]
        in_doubt += [(day, person) for day in doubtful_days]
    return Expansion(family, due, in_doubt, omissions)


def sheets(temple, calendars, families, first, last):
    """Returns the cards, and the list for each day."""
    expansions = [expand(temple, family, first, last) for family in families]
    return [card(temple, each, first, last) for each in expansions], daily_lists(calendars, expansions, first, last)


def card(temple, expansion, first, last):
    family, calendar = expansion.family, expansion.family.calendar
    details = [temple["name"], f"{calendar.name} calendar, {long_date(first)} to {long_date(last)}"]
    warnings = [f"The dates for {person.name} will follow once the office has decided the day of the death."
                for person in family.departed if is_undecided(person)]
    warnings += [f"{name} for {person.name} is left out, since it runs past the last date booked, "
                 f"{long_date(person.until)}." for name, person in expansion.omissions]
    rows = [(from_to(prayer.days, "{:%a %d %b %Y}".format), from_to(prayer.days, calendar.day_name),
             label(prayer, prayer.days), prayer.person.name)
            for prayer in sorted(expansion.prayers, key=lambda prayer: (prayer.days[0], prayer.position))]
    return Sheet(family.label, details, warnings, rows)


def daily_lists(calendars, expansions, first, last):
    lists = {}
    for day in (first + n * DAY for n in range((last - first).days + 1)):
        details = [f"{each.name}: {each.date_name(day)}" for each in calendars]
        lists[day] = Sheet(f"{day:%A} {long_date(day)}", details, [], [])

    for each in expansions:
        for day, person in each.in_doubt:
            lists[day].warnings.append(f"May be due today, so ask the office: {person.name}, of {each.family.label}")

    due = [(prayer, each.family) for each in expansions for prayer in each.prayers]
    for prayer, family in sorted(due, key=lambda pair: pair[0].position):
        for day in prayer.days:
            lists[day].rows.append((label(prayer, [day]), prayer.person.name, family.label, family.calendar.name))
    return lists


def work(temple, lists):
    """Returns (date, lines) for each day, and (name, summary) for each month."""
    observances = {each["name"]: each for each in temple["observances"]}
    days, months = [], collections.defaultdict(list)
    for day, sheet in lists.items():
        families_by_observance = collections.defaultdict(list)
        for prayer, _, family, _ in sheet.rows:
            families_by_observance[prayer.split(" (")[0]].append(family)

        minutes, lines = 0, []
        for name, families in families_by_observance.items():
            times, note = len(families), ""
            if observances[name].get("per") == "family":
                times = len(set(families))
                note = f" ({times:,} {'family' if times == 1 else 'families'})"
            minutes += times * observances[name]["minutes"]
            lines.append(f"{len(families)} × {name}{note}")
        if sheet.rows:
            lines.insert(0, summary(len(sheet.rows), minutes))
        if sheet.warnings:
            lines.append(f"{len(sheet.warnings)} undecided")
        days.append((str(day), lines))
        months[f"{day:%B %Y}"].append((len(sheet.rows), minutes))
    return days, [(month, summary(*map(sum, zip(*totals)))) for month, totals in months.items()]


def questions(families):
    return "".join(
        f"departed.csv, row {person.row}: on which day did {person.name}, of {family.label}, die?\n"
        + "".join(f"  - {family.calendar.date_name(day)}\n" for day in person.days)
        + "  Fill in the row's time, or else the roj and mah that the office decides on.\n"
        for family in families for person in family.departed if is_undecided(person))


def is_undecided(person):
    return len(person.days) > 1


def label(prayer, days):
    """Names the row that has these days of the prayer's keeping."""
    name, which, keeping = prayer.name, prayer.which, prayer.keeping
    numbers = [keeping.index(day) + 1 for day in (days[0], days[-1])]
    if len(keeping) == 1:
        return f"{name} ({which})"
    if len(days) == 1:
        return f"{name} ({which}, day {numbers[0]})"
    return f"{name} ({which}, days {numbers[0]}-{numbers[1]})"


def summary(rows, minutes):
    return f"{rows:,} prayer{'s' * (rows != 1)}, {minutes // 60}h {minutes % 60:02}m"


def from_to(days, name):
    return name(days[0]) if len(days) == 1 else f"{name(days[0])} to {name(days[-1])}"


def long_date(day):
    return f"{day.day} {day:%B %Y}"
