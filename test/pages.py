"""Reads back what the program saved in out/ or printed, in the shapes that model.py gives."""
import html, pathlib, re

from model import Sheet


def written(name):
    return pathlib.Path("out", name).read_text(encoding="utf-8")


def saved_sheets(name):
    return [saved_sheet(section) for section in written(name).split("<section>")[1:]]


def saved_sheet(section):
    [title] = texts("<h1>(.*?)</h1>", section)
    rows = [tuple(row.split("</td><td>")) for row in texts("<tr><td>(.*?)</td></tr>", section)]
    return Sheet(title, texts("<p>(.*?)</p>", section), texts("<td class='warning'[^>]*>(.*?)</td>", section), rows)


def saved_work():
    """Returns (date, lines) for each day, and (name, summary) for each month."""
    page = written("work.html")
    days = [(day, texts("<p[^>]*>(.*?)</p>", cell)) for day, cell in re.findall("<td id='(.*?)'>(.*?)</td>", page)]
    return days, re.findall("<h1>(.*?)</h1>\n<p>.*: (.*?)</p>", page)


def printed_sheet(output):
    """Returns the lines above the table, where details and warnings look alike, and the table's rows."""
    heading, table = output.split("\n\n")
    return heading.splitlines(), [tuple(re.split("  +", line)) for line in table.splitlines()[1:]]


def texts(pattern, markup):
    return [html.unescape(text) for text in re.findall(pattern, markup)]
