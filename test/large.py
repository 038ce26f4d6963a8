#!/usr/bin/env python3
"""Writes years for large offices, and compares all that's on each page, in order, with model.py.

offices.py draws the offices, and pages.py reads the pages. To try another size, pass the number of
departed.
"""
import datetime, os, re, subprocess, sys, time

sys.dont_write_bytecode = True
import model, pages
from offices import Office, one_in, rng, sample_temple, unusual_temple, write_departed

DEPARTED = int(sys.argv[1]) if len(sys.argv) > 1 else 30_000


def run(*arguments):
    return subprocess.run([os.environ["PROGRAM"], "office", *map(str, arguments)],
                          capture_output=True, encoding="utf-8")


def expect_same(what, found, wanted):
    for at, (one, other) in enumerate(zip(found, wanted)):
        assert one == other, f"{what}, item {at}: found {one}, but wanted {other}"
    assert len(found) == len(wanted), f"{what}: found {len(found)} items, but wanted {len(wanted)}"


def check_sheets(name, sheets):
    saved = pages.saved_sheets(name)
    assert len(saved) == len(sheets), name
    for found, wanted in zip(saved, sheets):
        where = f"{name}, {wanted.title}"
        expect_same(where, [found.title] + found.details, [wanted.title] + wanted.details)
        expect_same(where, found.warnings, wanted.warnings)
        expect_same(where, found.rows, wanted.rows)
        assert len(set(found.rows)) == len(found.rows), where


def check_work(temple, lists):
    for what, found, wanted in zip(["days", "months"], pages.saved_work(), model.work(temple, lists)):
        expect_same(f"work.html, {what}", found, wanted)


def check_printed(result, sheet):
    """Compares what `card` or `list` printed."""
    heading, rows = pages.printed_sheet(result.stdout)
    expect_same(sheet.title, heading, [sheet.title] + sheet.details + sheet.warnings)
    expect_same(sheet.title, rows, sheet.rows)


def check_year(office, year, calendar=None):
    options = ["--year", year]
    first, last = datetime.date(year, 1, 1), datetime.date(year, 12, 31)
    if calendar:
        options += ["--calendar", calendar.name]
        first, last = calendar.civil[year, 0, 0], calendar.civil[year + 1, 0, 0] - model.DAY

    started = time.monotonic()
    result = run("write", "out", *options)
    print(f"{first} to {last}, for {len(office.records)} departed, took {time.monotonic() - started:.1f} s")
    assert result.returncode == 3, result.stderr[:1000]
    expect_same("questions", result.stderr.splitlines(), model.questions(office.families).splitlines())
    assert pages.written("questions.txt") == result.stderr

    cards, lists = model.sheets(office.temple, office.calendars, office.families, first, last)
    check_sheets("cards.html", cards)
    check_sheets("lists.html", list(lists.values()))
    check_work(office.temple, lists)

    for day in first, last:
        check_printed(run("list", day), lists[day])
    pairs = list(zip(office.families, cards))
    with_omissions = [(family, card) for family, card in pairs if any("left out" in line for line in card.warnings)]
    for family, card in rng.sample(pairs, 5) + rng.sample(with_omissions, 3):
        result = run("card", family.id, *options)
        assert result.returncode == 3 * any(map(model.is_undecided, family.departed)), family.id
        check_printed(result, card)


def check_refused(office, spoiled, reason, *command):
    """Puts the `spoiled` records in their rows, and expects just those to be reported, each once.

    `reason` is a pattern for what's said of each. The pages that were last written have to stay.
    """
    write_departed(office.records | spoiled)
    cards = pages.written("cards.html")
    result = run(*command)
    assert (result.returncode, result.stdout) == (1, "") and pages.written("cards.html") == cards
    reports = [line.split(": ", 1) for line in result.stderr.splitlines()]
    expect_same(reason, [place for place, _ in reports], [f"departed.csv, row {row}" for row in spoiled])
    for place, why in reports:
        assert re.fullmatch(reason, why), f"{place}: {why}"


def check_early_deaths(office):
    spoiled = {row: without_century(record) for row, record in office.records.items()
               if one_in(3) and str(record.year).lower() != "unknown"}
    check_refused(office, spoiled, "the death is before 1500, so check its year", "write", "out", "--year", 2025)


def without_century(record):
    if record.date:
        return record._replace(date="00" + str(record.date)[2:])
    return record._replace(year=record.year % 100)


def check_nothing_to_keep(office):
    spoiled = {row: office.records[row]._replace(observances=asked)
               for row, asked in office.with_nothing_to_keep.items()}
    check_refused(office, spoiled, "there's nothing to keep, since .*", "check")


def check_mistakes(office):
    spoiled = {row: with_bad_cell(record) for row, record in office.records.items() if one_in(3)}
    check_refused(office, spoiled, ".*", "check")


def with_bad_cell(record):
    column = rng.choice(["family", "date", "roj", "mah", "year", "observances", "until", "one too many"])
    return (*record, "?") if column == "one too many" else record._replace(**{column: "?"})


office = Office(sample_temple(), DEPARTED)
check_year(office, 2024)  # Its February and its Fasli year both have a leap day.
check_early_deaths(office)
check_nothing_to_keep(office)
check_mistakes(office)

office = Office(unusual_temple(), 6000)
rare = ["3 possible", "chose 1 of 3", "chose 2 of 3", "chose 3 of 3", "by additional day", "leap day",
        "forgotten", "forgotten additional day", "no roj"]
assert all(office.kinds[kind] > 0 for kind in rare), office.kinds
shahenshahi, _, _, cyclic, _ = office.calendars
check_year(office, 2023)
check_year(office, 1392, cyclic)  # This one has a leap day, and the next one doesn't.
check_year(office, 1393, cyclic)
check_year(office, 1393, shahenshahi)
