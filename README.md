# Where the Day Went
Where the Day Went is a terminal program that turns a week of calendar appointments and timers into a timesheet. It's for a consultant who has to bill the week on Friday, and whose records have gaps and overlaps.

It lays your appointments and timers over your working hours, and cuts the week into stretches. It asks you about each stretch that's unclaimed or in doubt, and suggests projects from its neighbors and from earlier weeks. When you've answered, it rounds the projects to billing units so that the week still adds up, and writes the sheet as a CSV file.

## Finishing a week
Build the program, and open a copy of the example folder. You need a terminal of at least 80 by 24.

    stet build
    cp -r example tmp/example
    tmp/main tmp/example --week 2026-12-07

It opens at the first of eight questions, and the top of the screen looks like this.

    Where the Day Went  Week of 7 December 2026                  8 questions (16:53)
         9   10   11   12   13   14   15   16   17   18   19   20   21   22   23
     Mon Acme     ████Acme···Acme         ??Glob
     Tue Globex           ···??????????????????????????????????????????????????????
     Wed A???????Initech  ···Acme
     Thu Acme             ···Globex             ???
     Fri Globex   ?????     ??????????
    ╭ Stretches ───────────────────────╮╭ Mon 11:00-11:45 (0:45) ──────────────────╮
    │Mon 09:00-09:20   Acme           ┃││ Claimed twice. Which was it?             │
    │Mon 09:20-11:00   Acme           ┃││ Calendar 11:00-11:45 TPS report review   │
    │Mon 11:00-11:45 ? Claimed twice  ┃││ Timer 09:20-12:30 Acme: Stock model      │
    │Mon 11:45-12:30   Acme           ┃││                                          │
    │Mon 12:30-13:15   Break          ┃││ 1 Initech  in your calendar              │
    │Mon 13:15-15:52   Acme           ┃││ 2 Acme  on your timer                    │

Press these keys in turn. After each answer, the program goes on to the next question.

| The question | Press | What happens |
|-|-|-|
| Mon 11:00-11:45 is claimed by a meeting and a timer | `1` | The meeting wins, so it goes to Initech |
| Mon 15:52-16:10 is unclaimed | `d`, `1`, `2` | It's divided at 16:00, between Acme and Globex |
| On Tuesday, a timer was left on from 13:15 | `e`, `17:00`, Enter | The timer ends at 17:00, which settles the evening too |
| Wed 09:20-10:47 is unclaimed | `1` | It goes to Acme, which came before it |
| Thu 17:00-17:38 is after hours | `1` | It goes to Globex, as the timer says |
| Fri 11:00-12:00 is a call that names no project | `b` | It's a break |
| Fri 13:00-15:00 is unclaimed | `1` | It goes to Admin, as in two earlier weeks |
| No questions are left | `s`, `w`, `q` | The sheet is shown and written, and the program quits |

The sheet is now in tmp/example/sheets/2026-W50.csv. Its units are quarters of an hour.

    Project,Mon,Tue,Wed,Thu,Fri,Sat,Sun,Worked,Billed,Units
    Acme,5:30,0:00,5:32,3:30,0:00,0:00,0:00,14:32,14:30,58
    Admin,0:00,0:00,0:00,0:00,2:00,0:00,0:00,2:00,2:00,8
    Globex,1:00,3:30,0:00,4:23,2:00,0:00,0:00,10:53,10:45,43
    Initech,0:45,3:45,1:43,0:00,0:00,0:00,0:00,6:13,6:15,25
    Total,7:15,7:15,7:15,7:53,4:00,0:00,0:00,33:38,33:30,134

Your answers are saved too, so remove tmp/example if you want to start again. Without `--week`, the program opens the current week.

## The keys
| Key | What it does |
|-|-|
| 1 to 5 | Assigns the stretch to that suggestion |
| p | Assigns it to any project, or a new one, by name |
| b | Calls it a break |
| d | Divides it. The arrows move the division, and the keys above assign the first part |
| e | Ends a timer that's running or forgotten, at a time that you type, such as `16:30`. With no time, it takes your end back |
| a | Lists the questions whose appointments have the same titles as this one's |
| r | Lists a range that you type, such as `Sat 10:00-12:00`, or `Thu` for that day's hours, apart from its breaks |
| g | Lists the gaps of 10 minutes or less, each with the project beside it. Enter fills them |
| x, u | Clear your answer, and undo |
| ← → | Go to the previous or the next question |
| ↑ ↓ | Go through all the stretches, any of which you can reassign |
| s | Shows the sheet, where w writes it once every question is answered |
| q | Quits. Each answer was saved as you gave it |

For a and r, answer the whole list by p, b, or 1 to 5. A list leaves out whatever you've already answered for, and ↑ ↓ scroll it. Esc cancels any of e, a, r and g, and each is one step for undo.

## Your folder
For your own weeks, make a folder with any of the first three files below. The program only reads those, and it writes the rest. example/ has one of each to start from.

| File | What it has |
|-|-|
| `*.ics` | Exports from your calendars |
| `timers.csv` | The columns `project`, `start` and `end`, and perhaps `note`. A time looks like `2026-12-07 09:30`, and may have seconds and an offset. A timer with no end is still running |
| `settings.json` | The settings below |
| `answers/2026-W50.json` | Your answers for a week |
| `answers/timer-ends.json` | The ends that you gave to timers, for all weeks |
| `sheets/2026-W50.csv` | The finished sheet: each project's time by day, its total, and what to bill |

| Setting | What it says | Default |
|-|-|-|
| `hours` | Your shifts, as in `{"mon": ["09:00-12:00", "13:00-17:00"]}`. A day that's left out is free | 9 to 5, Monday to Friday |
| `billing_unit_minutes` | The billing unit | 15 |
| `round_week` | Whether the weekly total goes `"down"` or to the `"nearest"` unit | `"down"` |
| `sheet_times` | Whether the sheet's table, on the screen and in its file, has 11:15 (`"clock"`) or 11.25 (`"decimal"`) | `"clock"` |
| `projects` | Each one's `name` and `keywords`. An appointment belongs to a project if its title or categories mention one of those | none |
| `breaks` | Keywords for appointments and timers that aren't work. You're asked about a timer whose name has other words too | none |
| `email` | Your address, to tell which invitations you declined | none |

## What can be billed with no question
In these cases the program can bill time that you didn't work, or bill it to the wrong project, without asking. You can reassign any stretch by hand.

- **An appointment that vanished from a newer export still counts,** since it can't be told from one in a different calendar. Delete the old export to be rid of it.
- **Different appointments with one UID are taken as copies,** so the newer hides the other, and a timer under the hidden one is billed.
- **`email` is one exact address,** apart from its case. Any other text, such as `Ann <ann@example.com>`, matches no guest. An invitation where no guest matches counts as accepted, even if you declined it.
- **Outlook's "Out of office" is firm,** so "Off sick, Bob covers Acme" is billed to Acme.
- **A moved occurrence outlives its series' UNTIL,** which is the date on which the series ends.
- **A series counts on its first day,** whatever its UNTIL.
- **A later export of the plain series undoes a saved cancellation of one day.** That happens if you saved the cancellation from your mail, but never applied it to your calendar.
- **A timer isn't matched to projects' keywords.** A timer named "warehouse" is a project of its own, even if that's a keyword of Acme's.
- **A timer named "Coffee break" is a project,** unless `breaks` has one of its words.
- **Stopping a timer late, but within 12 hours of its start, overrules the end that you gave it with e.**
- **A second claim for a project or a break that you've seen reopens no answer.** If you gave an hour of "Lunch" to Acme, and "Dentist" later turns up there as another break, Acme is still billed.

## Finer points
NOTES.md has the rules that are finer still.

### Forgotten timers
A timer that ran for more than 12 hours is taken as forgotten. You're asked about its time, as you are for one that's still running. If you end either with e, it counts as if you had stopped it then, and is shown as "You ended". timers.csv isn't changed.

### Old exports and saved mail
You can leave an old export beside a new one, or join them into one file, since only the newest copy of each appointment counts. A newer series is taken to come with all of its exceptions, so an occurrence that only an older export moves or cancels goes back to the series' time.

An invitation or a cancellation that you saved from your mail counts as a copy too, and so does a reply in which you decline. Any other reply, and any proposal of a new time, is ignored.

### Decimal hours
Decimal hours are rounded to two places, so 6:50 reads 6.83. The Billed column always adds up, so if your billing unit isn't a multiple of 3 minutes, a project there may give or take a hundredth: three of 0:10 read 0.17, 0.17 and 0.16. Everything outside the table keeps hours and minutes. If you change `sheet_times`, a written sheet is out of date until you write it again.

### Emoji
A keyword or a project's name can be just an emoji. It's found wherever that emoji is, with or without U+FE0F or spaces around it. An emoji that's built of several has to match as a whole, so 👍 and 👍🏽 don't find each other, 👩 isn't found in 👩‍💻, and a flag finds only that flag. A keyword of several emoji needs them in that order, with no other emoji between. In a keyword that has letters or digits, emoji are just punctuation.

### Time zones
Times are in your computer's time zone. When you travel, set `TZ` to keep your own. Your computer's rules for that zone apply to your hours, your timers and each calendar time that has no zone or names yours, such as America/Vancouver. So those always agree. Other places go by the tz database that's built into the program, and a name such as Outlook's "Pacific Standard Time" goes by the calendar's own definition.

Outdated rules can still shift whatever has to be converted. If your computer's are old, that's any time in UTC, with an offset or in another zone, including a series' exceptions and its end. If the program's or a calendar's are old, it's the times in those zones. Your saved answers and ends are instants, so they can shift too when your computer's rules are updated. Your zone has no name to match if `TZ` is a rule such as `JST-9`, or if /etc/localtime is a copy that's no longer the same as any file in /usr/share/zoneinfo. In that case, set `TZ` to its name.

## What's proved
The compiler proves the rules below for every input, and not only for those that a test tries. The proofs are about calls that finish, and none says that the program can't crash.

**The week.** These hold for any hours, answers and entries. An entry is the time that an appointment or a timer claims. Making entries from your timers, with their lengths and whether they're still running, is only tested.
- **No minute is charged to two projects.** Each minute of the week is in exactly one stretch, and each project's total is just the stretches that are charged to it.
- **No gap is filled without your approval.** A minute is charged only if you answered for it, or if it leaves no doubt. That means that it has passed, is within your hours, is claimed for that project by a stopped timer or by an appointment that isn't tentative, and has no entry that says anything else. Every other working minute that has passed is a question, unless it's a break.
- **A minute that leaves no doubt is always charged,** unless you answered for it.
- **No minute is charged on the word of a forgotten timer alone.** A stopped timer counts above only if it ran for 12 hours at most. One that you ended counts as stopped at your end.
- **Your answer stands,** even if its meeting is later moved or canceled, until another project or a break lays a new claim to the minute. Then it isn't charged, and is a question again at once, even if it's still to come.

**Rounding.** These hold for any totals and any billing unit.
- **Rounded project totals add up exactly to the rounded weekly total.** When that's rounded down, it's never more than you worked.
- **No project moves by a whole billing unit or more,** and none is rounded up while one with a larger remainder is rounded down. In a tie, the one that came first in the week goes up.

**The sheet's file.** These hold up to the moment when it's saved.
- **There's a finished sheet exactly when no question is open,** and no other sheet is ever written. It leaves out time that's still to come, unless you assigned it.
- **No sheet is written while a new claim contradicts an answer of yours,** even for time that's still to come.
- **Its cells say what was charged.** Each project has one row. Each day's column and the time worked are the count of that project's minutes, and the time billed and the units are as rounded above. The last row has the totals, and no other is titled "Total". The proof stops at the cells: quoting them as CSV is only tested, as are sorting the rows by name and just which names get " (project)" after them.
- **In decimal hours, no figure is a hundredth of an hour or more from its time.** The days, Worked and the total's Billed are the nearest hundredth, and the projects' Billed add up exactly to the total's. Which project gives or takes a hundredth, and that none does needlessly, are only tested, as is the table on the screen.
- **`sheet_times` changes no project's units, and none of the hours and entries that your questions come from,** once your folder has been read. That your answers come out the same in both forms is only tested.

**Your answers.** Which key does what, and that the screen shows the stretch or the list that you're answering, are only tested.
- **Assigning a stretch settles just that stretch,** or just its first part if you're dividing it. Clearing takes back your answer for just that stretch. Every other minute keeps its answer, with the claims that you had seen.
- **An answer for a list changes exactly the minutes that were listed, and never an earlier answer of yours.** Each listed stretch gets an answer of its own, with just the claims that were on it, and no list has a minute that you've answered for. Which other stretches are listed, and which project each small gap gets, are only tested.
- **Ending a timer gives the same questions and sheet as writing that end in your timers file,** once the file has been read. It changes no answer, and no other timer's end. Telling timers apart by their names and starts is only tested, as are which timer e takes, the label "You ended" and the suggestions afterward.
- **An end is accepted only if it's within the 12 hours after the timer's start, and doesn't make the timer longer.** One that's refused changes nothing. What the time that you type means, and that a good one is accepted, are only tested.
- **Undo brings back the answers and ends from before the last change.** Only answering, clearing, ending a timer and undoing ever change them.
- **A save is given all of the week's answers, or all of your ends,** and they count as saved only once it succeeds. Once a file's answers have been read, putting them in order loses none. That each change is saved at once is only tested, as are writing and reading the JSON.

**Your calendars.** These hold once their events have been read. A file may have several calendars, and different calendars are assumed to have different SHA-256 digests.
- **No appointment is made up.** Each calendar entry has the title, a project and a time of some event that isn't canceled or declined, and is tentative if that event is.
- **No entry comes from an old copy of an appointment,** which is one whose calendar has nothing as new as another calendar's copy. For a moved occurrence, only part of this is proved: its calendar has some moved occurrence of that series that's as new as any copy with the same RECURRENCE-ID, written the same way. Dropping a move that only an old export has is only tested.
- **The step that picks among copies never drops the newest.** Where the newest tie, the step that merges them keeps each occurrence once, and makes it tentative unless they all have it and none as tentative. That tied copies always go through that step, and that what's picked reaches your week, are only tested.

## What's only tested
No proof covers these jobs, or those that are called only tested above.
- The program reads your calendars, timers and settings, and parts exports that were joined.
- It works out time zones, which of them is yours, and where a week and its days begin.
- It tells which names are the same project, and finds keywords and emoji in titles.
- It works out each event's version and occurrences, and whether it's all-day, tentative, canceled or declined.
- It ignores other people's replies and proposals.
- It applies or drops moved occurrences, and raises doubt for a canceled series or an exception that matches no occurrence.
- It makes suggestions, and draws the screen.
- It names your files, and saves them.

Rules 7 and 8 in NOTES.md are only tested too. They say that renamed files, duplicates, older copies and other people's replies change nothing, and that joined exports open.

The tests work in these ways.
- Generated weeks, answers and lists are compared with a model that goes minute by minute. They're closed and opened again with entries added or removed, and their finished files are read back in both forms.
- Generated timers are ended, and compared with a folder whose timers.csv has those ends.
- Generated folders of overlapping exports are compared with another model. They have to come out the same when their files are renamed, duplicated or joined, and when older copies or other people's replies are added.
- Each of Unicode's emoji and invisible characters is tried beside a word.
- The whole program runs on a simulated computer. There it meets a kill, a power cut, a full disk, a second run, and a time zone whose rules differ from its own.
- test/run.py types into the built program. It follows the example above, tries four zones whose rules changed lately, and opens folders as large as twelve exports of ten years each.

A few rules are checked each time that the program starts. It refuses a file with two answers for the same minute, with two ends for a timer, or with an end that isn't within the 12 hours after its start.

To check everything, run `stet prove --thorough` and then `stet test --thorough --scripts`.
