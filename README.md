# Where the Day Went
Turns a week of calendar appointments and timers into a timesheet, in the terminal. It lays them over your working hours, and asks about each stretch that's unclaimed or claimed twice, with suggestions from its neighbors and from earlier weeks. Then it rounds the projects to billing units, so that the week still adds up.

    Where the Day Went  Week of 7 December 2026                  8 questions (16:53)
         9   10   11   12   13   14   15   16   17   18   19   20   21   22   23
     Mon Acme     ████Acme···Acme         ??Glob
     Tue Globex           ···??????????????????????????????????????????????????????
     Wed A???????Initech  ···Acme
     Thu Acme             ···Globex             ???
     Fri Globex   ?????     ??????????
    ╭ Stretches ───────────────────────╮╭ Mon 11:00-11:45 (0:45) ──────────────────╮
    │Mon 09:00-09:20   Acme           ┃││ Claimed twice. Which was it?             │
    │Mon 09:20-11:00   Acme           ┃││ Calendar 11:00-11:45 TPS report review   │
    │Mon 11:00-11:45 ? Claimed twice  ┃││ Timer 09:20-12:30 Acme: Stock model      │
    │Mon 11:45-12:30   Acme           ┃││                                          │
    │Mon 12:30-13:15   Break          ┃││ 1 Initech  in your calendar              │
    │Mon 13:15-15:52   Acme           ┃││ 2 Acme  on your timer                    │

## Running it
    stet build
    cp -r example tmp/example
    tmp/main tmp/example --week 2026-12-07

Without `--week`, it opens the current week. It wants a terminal of at least 80 by 24.

| Key | What it does |
|-|-|
| 1 to 5 | Assigns the stretch to that suggestion |
| p | Assigns it to any project, or a new one, by name |
| b | Calls it a break |
| d | Divides it. The arrows move the division, and the keys above assign the first part |
| e | Ends a timer that's running or forgotten, at a time that you type, such as `16:30`. With no time, it takes your end back |
| a | Lists the questions whose appointments have the same titles as this one's |
| r | Lists a range that you type, such as `Sat 10:00-12:00`, or `Thu` for that day's hours, apart from its breaks |
| g | Lists the gaps of 10 minutes or less, each with the project beside it. Enter fills them |
| x, u | Clear your answer, and undo |
| ← → | Go to the previous or the next question |
| ↑ ↓ | Go through all the stretches, any of which you can reassign |
| s | Shows the sheet, where w writes it once every question is answered |
| q | Quits. Each answer was saved as you gave it |

For a and r, answer the whole list by p, b, or 1 to 5. A list leaves out whatever you've already answered for, and ↑ ↓ scroll it. Esc cancels any of e, a, r and g, and each is one step for undo.

## Your folder
Each of the first three is optional, and is only read. example/ has one of each.

| File | What it has |
|-|-|
| `*.ics` | Exports from your calendars |
| `timers.csv` | The columns `project`, `start` and `end`, and perhaps `note`. A time looks like `2026-12-07 09:30`, and may have seconds and an offset. A timer with no end is still running |
| `settings.json` | The settings below |
| `answers/2026-W50.json` | Your answers for a week |
| `answers/timer-ends.json` | The ends that you gave to timers, for all weeks |
| `sheets/2026-W50.csv` | The finished sheet: each project's time by day, its total, and what to bill |

| Setting | What it says | Default |
|-|-|-|
| `hours` | Your shifts, as in `{"mon": ["09:00-12:00", "13:00-17:00"]}`. A day that's left out is free | 9 to 5, Monday to Friday |
| `billing_unit_minutes` | The billing unit | 15 |
| `round_week` | Whether the weekly total goes `"down"` or to the `"nearest"` unit | `"down"` |
| `sheet_times` | Whether the sheet's table, on the screen and in its file, has 11:15 (`"clock"`) or 11.25 (`"decimal"`) | `"clock"` |
| `projects` | Each one's `name` and `keywords`. An appointment belongs to a project if its title or categories mention one of those | none |
| `breaks` | Keywords for appointments and timers that aren't work. You're asked about a timer whose name has other words too | none |
| `email` | Your address, to tell which invitations you declined | none |

A keyword or a project's name can be just an emoji. It's found wherever that emoji is, with or without U+FE0F or spaces around it. An emoji that's built of several has to match as a whole, so 👍 and 👍🏽 don't find each other, 👩 isn't found in 👩‍💻, and a flag finds only that flag. A keyword of several emoji needs them in that order, with no other emoji between. In a keyword that has letters or digits, emoji are just punctuation.

Decimal hours are rounded to two places, so 6:50 reads 6.83. The Billed column always adds up, so if your billing unit isn't a multiple of 3 minutes, a project there may give or take a hundredth: three of 0:10 read 0.17, 0.17 and 0.16. Everything outside the table keeps hours and minutes. If you change `sheet_times`, a written sheet is out of date until you write it again.

A timer that ran for more than 12 hours is taken as forgotten. You're asked about its time, as you are for one that's still running. If you end either with e, it counts as if you had stopped it then, and is shown as "You ended". timers.csv isn't changed, and if it later has an end within 12 hours of the start, that one wins.

You can leave an old export beside a new one, or join them into one file, since only the newest copy of each appointment counts. A newer series is taken to come with all of its exceptions, so an occurrence that only an older export moves or cancels goes back to the series' time. But an appointment that has just vanished from the newer export can't be told from one in a different calendar, so it still counts. In that case, delete the old export.

An invitation or a cancellation that you saved from your mail counts as a copy too, and so does a reply in which you decline. Any other reply, and any proposal of a new time, is ignored.

Times are in your computer's time zone. When you travel, set `TZ` to keep your own. Your computer's rules for that zone apply to your hours, your timers and each calendar time that has no zone or names yours, such as America/Vancouver. So those always agree. Other places go by the tz database that's built into the program, and a name such as Outlook's "Pacific Standard Time" goes by the calendar's own definition.

Outdated rules can still shift whatever has to be converted. If your computer's are old, that's any time in UTC, with an offset or in another zone, including a series' exceptions and its end. If the program's or a calendar's are old, it's the times in those zones. Your saved answers and ends are instants, so they can shift too when your computer's rules are updated. Your zone has no name to match if `TZ` is a rule such as `JST-9`, or if /etc/localtime is a copy that's no longer the same as any file in /usr/share/zoneinfo. In that case, set `TZ` to its name.

NOTES.md has the finer rules.

## What's proved
The proofs are about calls that finish. None says that the program can't crash.

**The week,** for any hours, answers and entries. An entry is the time that an appointment or a timer claims. Making entries from your timers, with their lengths and whether they're still running, is only tested.
- **No minute is charged to two projects.** Each minute of the week is in exactly one stretch, and each project's total is just the stretches that are charged to it.
- **No gap is filled without your approval.** A minute is charged only if you answered for it, or if it leaves no doubt. That means that it has passed, is within your hours, is claimed for that project by a stopped timer or by an appointment that isn't tentative, and has no entry that says anything else. Every other working minute that has passed is a question, unless it's a break.
- **A minute that leaves no doubt is always charged,** unless you answered for it.
- **No minute is charged on the word of a forgotten timer alone.** A stopped timer counts above only if it ran for 12 hours at most. One that you ended counts as stopped at your end.
- **Your answer stands,** even if its meeting is later moved or canceled, until another project or a break lays a new claim to the minute. Then it isn't charged, and is a question again at once, even if it's still to come.

**Rounding:**
- **Rounded project totals add up exactly to the rounded weekly total.** When that's rounded down, it's never more than you worked.
- **No project moves by a whole billing unit or more,** and none is rounded up while one with a larger remainder is rounded down. In a tie, the one that came first in the week goes up.

**The sheet's file:**
- **There's a finished sheet exactly when no question is open,** and no other sheet is ever written. It leaves out time that's still to come, unless you assigned it.
- **No sheet is written while a new claim contradicts an answer of yours,** even for time that's still to come.
- **Its cells say what was charged.** Each project has one row. Each day's column and the time worked are the count of that project's minutes, and the time billed and the units are as rounded above. The last row has the totals, and no other is titled "Total". The proof stops at the cells: quoting them as CSV is only tested, as are sorting the rows by name and just which names get " (project)" after them.
- **In decimal hours, no figure is a hundredth of an hour or more from its time.** The days, Worked and the total's Billed are the nearest hundredth, and the projects' Billed add up exactly to the total's. Which project gives or takes a hundredth, and that none does needlessly, are only tested. So is the screen's table, with its Change.
- **`sheet_times` changes no project's units, and none of the hours and entries that your questions come from,** once your folder has been read. That your answers come out the same in both forms is only tested.

**Your answers.** Which key does what, and that the screen shows the stretch or the list that you're answering, are only tested.
- **Assigning a stretch settles just that stretch,** or just its first part if you're dividing it. Clearing takes back your answer for just that stretch. Every other minute keeps its answer, with the claims that you had seen.
- **An answer for a list changes exactly the minutes that were listed, and never an earlier answer of yours.** Each listed stretch gets an answer of its own, with just the claims that were on it, and no list has a minute that you've answered for. Which other stretches are listed, and which project each small gap gets, are only tested.
- **Ending a timer gives the same questions and sheet as writing that end in your timers file,** once the file has been read. It changes no answer, and no other timer's end. Telling timers apart by their names and starts is only tested, as are which timer e takes and the suggestions afterward.
- **An end is accepted only if it's within the 12 hours after the timer's start, and doesn't make the timer longer.** One that's refused changes nothing. What the time that you type means, and that a good one is accepted, are only tested.
- **Undo brings back the answers and ends from before the last change.** Only answering, clearing, ending a timer and undoing ever change them.
- **A save is given all of the week's answers, or all of your ends,** and they count as saved only once it succeeds. Once a file's answers have been read, putting them in order loses none. That each change is saved at once is only tested, as are writing and reading the JSON.

**Your calendars,** once their events have been read. Each calendar in a file counts here as a file of its own, and different calendars are assumed to have different SHA-256 digests.
- **No appointment is made up.** Each calendar entry has the title, a project and a time of some event that isn't canceled or declined, and is tentative if that event is.
- **No entry comes from an old copy of an appointment,** which is one whose file has nothing as new as another file's copy. For a moved occurrence, only part of this is proved: its file has some moved occurrence of that series that's as new as any copy with the same RECURRENCE-ID, written the same way. Dropping a move that only an old export has is only tested.
- **The step that picks among copies never drops the newest.** Where the newest tie, the step that merges them keeps each occurrence once, and makes it tentative unless they all have it and none as tentative. That tied copies always go through that step, and that what's picked reaches your week, are only tested.

## What's only tested
Reading calendars, timers and settings, time zones, where a week and its days begin, the suggestions and the screen are only tested. So are telling which names are the same project, finding keywords and emoji, telling which zone is yours, ignoring replies and proposals, and parting joined exports. So are an event's version, projects and occurrences, telling which meetings are all-day, tentative, canceled or declined, applying and dropping moved occurrences, and the doubt that's raised by a canceled series or by an exception that matches no occurrence. So are the files' names, and saving itself, which is tried with a kill, a power cut, a full disk and a second run.

Generated weeks, answers and lists are compared with a model that goes minute by minute. They're closed and opened again with entries added or removed, and their finished files are read back, in both forms. Generated timers are ended, and compared with a folder whose timers.csv has those ends. Generated folders of overlapping exports are compared with a model too, and have to come out the same with their files renamed, duplicated or joined, or with older copies, an old export of a series or other people's replies added. That those change nothing at all (rules 8, 9 and 16 in NOTES.md) is only tested. So is that joined exports open (rule 17). Each of Unicode's emoji and invisible characters is tried beside a word, and your zone is tried with rules that differ from the program's, set by `TZ` and by /etc/localtime. test/run.py types into the built program, with the example, with a call and its timer in four zones whose rules changed lately, with ten years of entries, with lists of thousands of stretches, with a project for each minute in decimal hours, with twelve exports of ten years each, with twelve joined exports that have an exception on each day, and with 3,000 files of one meeting each.

Some rules are checked at run time. A file with two answers for the same minute is refused, and so is one with two ends for a timer, or an end that isn't within the 12 hours after its start.
