#!/usr/bin/env python3
"""Types into the built program, $PROGRAM, on a pseudo-terminal, and checks the sheets it writes."""
import csv
import fcntl
import json
import os
import pty
import shutil
import struct
import subprocess
import termios
import textwrap
import time
from datetime import datetime, timedelta
from pathlib import Path

PROJECT = Path(__file__).resolve().parent.parent
MONDAY = datetime(2026, 12, 7)
WEEK_MINUTES = 7 * 24 * 60

ALL_WEEK = {"hours": {day: ["00:00-24:00"] for day in "mon tue wed thu fri sat sun".split()}}
ACME_ON_MONDAY = {"hours": {"mon": ["09:00-17:00"]}, "projects": [{"name": "Acme"}]}


def make_folder(folder, settings):
    os.mkdir(folder)
    Path(folder, "settings.json").write_text(json.dumps(settings))


def write_timers(folder, timers):
    """Each timer is a project, a start and its minutes, which are None if it's still running."""
    with open(f"{folder}/timers.csv", "w") as file:
        file.write("project,start,end\n")
        for project, start, minutes in timers:
            end = "" if minutes is None else f"{start + timedelta(minutes=minutes):%F %R}"
            file.write(f"{project},{start:%F %R},{end}\n")


def sheet_after(folder, keys, zone="CET-1CEST,M3.5.0,M10.5.0/3"):
    """Types the keys, writes the sheet and returns each row's worked and billed time."""
    keyboard, terminal = pty.openpty()
    fcntl.ioctl(terminal, termios.TIOCSWINSZ, struct.pack("4H", 24, 80, 0, 0))
    began = time.monotonic()
    program = subprocess.Popen(
        [os.environ["PROGRAM"], folder, "--week", f"{MONDAY:%F}"],
        stdin=terminal,
        stdout=terminal,
        env={**os.environ, "TZ": zone},
    )
    os.close(terminal)

    screen = b""
    while b"Stretches" not in screen:
        screen += os.read(keyboard, 4096)
    opened = time.monotonic()

    os.write(keyboard, keys + b"swq")
    try:
        while os.read(keyboard, 4096):
            pass
    except OSError:
        pass  # On Linux, this is how a read says that the program has closed the terminal.

    assert program.wait() == 0
    print(f"{folder}: {opened - began:.2f} s to open, {time.monotonic() - opened:.2f} s for the keys")
    with open(f"{folder}/sheets/2026-W50.csv", encoding="utf-8-sig") as file:
        return {row["Project"]: (row["Worked"], row["Billed"]) for row in csv.DictReader(file)}


def check_readme():
    """The keys in README.md write the sheet that it shows."""
    shutil.copytree(PROJECT / "example", "readme")
    sheet_after("readme", b"1" + b"d12" + b"e17:00\r" + b"11b1")

    written = Path("readme/sheets/2026-W50.csv").read_text(encoding="utf-8-sig")
    assert textwrap.indent(written, "    ") in (PROJECT / "README.md").read_text("utf-8"), written


def check_example():
    shutil.copytree(PROJECT / "example", "example")
    sheet = sheet_after("example", b"1" + b"d11" + b"1" * 6)

    # The remainders are 12, 0, 13 and 13 minutes, and the week has two units to share out.
    assert sheet == {
        "Acme": ("14:42", "14:30"),
        "Admin": ("2:00", "2:00"),
        "Globex": ("11:43", "11:45"),
        "Initech": ("6:13", "6:15"),
        "Total": ("34:38", "34:30"),
    }, sheet


def check_own_zones():
    """A call and its timer are the same hour, however old this computer's tz database is."""
    for zone in ["America/Vancouver", "America/Edmonton", "America/Winnipeg", "Africa/Casablanca"]:
        folder = Path(zone).name
        make_folder(folder, {**ACME_ON_MONDAY, "hours": {"mon": ["09:00-12:00"]}})
        write_timers(folder, [("Acme", MONDAY + timedelta(hours=10), 60)])
        Path(folder, "calendar.ics").write_text(
            "BEGIN:VCALENDAR\nBEGIN:VEVENT\nSUMMARY:Acme call\nDURATION:PT1H\n"
            f"DTSTART;TZID={zone}:{MONDAY:%Y%m%d}T100000\nEND:VEVENT\nEND:VCALENDAR\n"
        )

        sheet = sheet_after(folder, b"bb", zone)
        assert sheet == {"Acme": ("1:00", "1:00"), "Total": ("1:00", "1:00")}, (zone, sheet)


def check_ten_busy_years():
    """Ten years of entries, and then a week with a new timer in every minute but the last five."""
    make_folder("busy", ALL_WEEK)

    earlier = [MONDAY - timedelta(hours=3 * n) for n in range(1, 30_000)]
    timers = [(start, 90) for start in earlier]
    timers += [(MONDAY + timedelta(minutes=n), 1) for n in range(WEEK_MINUTES - 5)]
    write_timers("busy", [(f"P{n % 500}", *timer) for n, timer in enumerate(timers)])

    with open("busy/calendar.ics", "w") as file:
        file.write("BEGIN:VCALENDAR\n")
        for n, start in enumerate(earlier):
            repeat = "RRULE:FREQ=WEEKLY;UNTIL=20261201T000000Z\n" if n % 50 == 0 else ""
            file.write(
                f"BEGIN:VEVENT\nUID:{n}\nSUMMARY:Meeting {n}\nDURATION:PT1H\n{repeat}"
                f"DTSTART;TZID=Europe/Berlin:{start:%Y%m%dT%H%M%S}\nEND:VEVENT\n"
            )
        file.write("END:VCALENDAR\n")

    sheet = sheet_after("busy", b"1")
    assert len(sheet) == 501 and sheet.pop("Total") == ("168:00", "168:00")
    billed = [total for _, total in sheet.values()]
    assert (billed.count("0:15"), billed.count("0:30")) == (328, 172)


def check_most_projects_in_decimal():
    """Each minute of the week has a project of its own, and is billed. At 0.02 each, that's 201.60."""
    make_folder("decimal", {**ALL_WEEK, "billing_unit_minutes": 1, "sheet_times": "decimal"})

    starts = [MONDAY + timedelta(minutes=n) for n in range(WEEK_MINUTES)]
    write_timers("decimal", [(f"P{n}", start, 1) for n, start in enumerate(starts)])

    sheet = sheet_after("decimal", b"")
    assert sheet.pop("Total") == ("168.00", "168.00")
    assert list(sheet.values()) == [("0.02", "0.02")] * 6720 + [("0.02", "0.01")] * 3360


def check_longest_lists():
    """A timer starts in every minute of the week, under one meeting, after ten years of timers."""
    make_folder("lists", {"hours": {}})
    Path("lists/calendar.ics").write_text(
        "BEGIN:VCALENDAR\nBEGIN:VEVENT\nSUMMARY:Retreat\n"
        f"DTSTART:{MONDAY:%Y%m%d}T000000\nDURATION:P7D\nEND:VEVENT\nEND:VCALENDAR\n"
    )

    # None of the timers was stopped.
    starts = [MONDAY - timedelta(hours=3 * n) for n in range(1, 30_000)]
    starts += [MONDAY + timedelta(minutes=n) for n in range(WEEK_MINUTES)]
    write_timers("lists", [(f"P{n % 500}", start, None) for n, start in enumerate(starts)])

    sheet = sheet_after("lists", b"e0:01\r" + b"rSun 00:00-24:00\rb" + b"apAcme\r")
    assert sheet == {"Acme": ("144:00", "144:00"), "Total": ("144:00", "144:00")}, sheet
    assert Path("lists/answers/timer-ends.json").exists()


def check_most_gaps():
    """Every other minute of the week is a gap."""
    make_folder("gaps", ALL_WEEK)

    starts = [MONDAY + timedelta(minutes=n) for n in range(0, WEEK_MINUTES, 2)]
    write_timers("gaps", [(f"P{n % 2}", start, 1) for n, start in enumerate(starts)])

    sheet = sheet_after("gaps", b"g\r")
    assert sheet == {"P0": ("84:00",) * 2, "P1": ("84:00",) * 2, "Total": ("168:00",) * 2}, sheet


def check_twelve_exports():
    """Each export of ten years has every call at a new time. The last two tie, but for a title."""
    make_folder("exports", ACME_ON_MONDAY)

    for number in range(12):
        version = min(number, 10)
        with open(f"exports/{number}.ics", "w") as file:
            file.write("BEGIN:VCALENDAR\n")
            for n in range(30_000):
                start = MONDAY + timedelta(hours=15 - 3 * n, minutes=5 * version)
                file.write(
                    f"BEGIN:VEVENT\nUID:{n}\nSUMMARY:Acme call {number}\nDURATION:PT1H\n"
                    f"DTSTAMP:202611{version + 1:02}T160000Z\n"
                    f"DTSTART;TZID=Europe/Berlin:{start:%Y%m%dT%H%M%S}\nEND:VEVENT\n"
                )
            file.write("END:VCALENDAR\n")

    # Three calls are within her hours. The four gaps, and the three earlier calls, are breaks.
    sheet = sheet_after("exports", b"b" * 7)
    assert sheet == {"Acme": ("3:00", "3:00"), "Total": ("3:00", "3:00")}, sheet


def check_joined_exports():
    """Twelve exports in one file have a daily call of ten years, with an exception on each day."""
    make_folder("joined", ACME_ON_MONDAY)

    days = [MONDAY - timedelta(days=n) for n in range(3_650)]
    with open("joined/all.ics", "w") as file:
        for number in range(12):
            event = (
                "BEGIN:VEVENT\nUID:call\nSUMMARY:Acme call\nDURATION:PT1H\n"
                f"DTSTAMP:202611{number + 1:02}T160000Z\n"
            )
            file.write(f"BEGIN:VCALENDAR\n{event}DTSTART:{days[-1]:%Y%m%d}T100000\n")
            file.write(f"RRULE:FREQ=DAILY;COUNT={len(days)}\nEND:VEVENT\n")
            for day in days:
                # Each export has its own RECURRENCE-IDs. Only the first one's match an occurrence.
                file.write(
                    f"{event}RECURRENCE-ID:{day:%Y%m%d}T10{number:02}00\n"
                    f"DTSTART:{day:%Y%m%d}T12{5 * number:02}00\nEND:VEVENT\n"
                )
            file.write("END:VCALENDAR\n")

    # The last export's moved call is charged. The three gaps, and the call at 10:00, are breaks.
    sheet = sheet_after("joined", b"b" * 4)
    assert sheet == {"Acme": ("1:00", "1:00"), "Total": ("1:00", "1:00")}, sheet


def seconds_for_invitations(folder, zone):
    """Each of 3,000 calls is in a file of its own, which defines its zone as Outlook does."""
    make_folder(folder, ACME_ON_MONDAY)

    rules = "".join(
        f"BEGIN:{part}\nDTSTART:16010101T0{hour}0000\nTZOFFSETFROM:+0{hour - 1}00\n"
        f"TZOFFSETTO:+0{4 - hour}00\nRRULE:FREQ=YEARLY;BYDAY=-1SU;BYMONTH={month}\nEND:{part}\n"
        for part, hour, month in [("STANDARD", 3, 10), ("DAYLIGHT", 2, 3)]
    )
    for n in range(3_000):
        start = MONDAY + timedelta(days=-n, hours=9)
        Path(folder, f"{n}.ics").write_text(
            f"BEGIN:VCALENDAR\nBEGIN:VTIMEZONE\nTZID:{zone}\n{rules}END:VTIMEZONE\n"
            f"BEGIN:VEVENT\nUID:{n}\nSUMMARY:Acme call\nDURATION:PT1H\n"
            f"DTSTART;TZID={zone}:{start:%Y%m%dT%H%M%S}\nEND:VEVENT\nEND:VCALENDAR\n"
        )

    began = time.monotonic()
    sheet = sheet_after(folder, b"b")
    assert sheet == {"Acme": ("1:00", "1:00"), "Total": ("1:00", "1:00")}, sheet
    return time.monotonic() - began


def check_many_files():
    """A zone that the files define takes about as long as one that's in the tz database."""
    known = seconds_for_invitations("known", "Europe/Berlin")
    defined = seconds_for_invitations("defined", "W. Europe Standard Time")
    assert defined < 5 * known + 3, (defined, known)


check_readme()
check_example()
check_own_zones()
check_ten_busy_years()
check_most_projects_in_decimal()
check_longest_lists()
check_most_gaps()
check_twelve_exports()
check_joined_exports()
check_many_files()
