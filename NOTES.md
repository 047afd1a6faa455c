# Notes

## Rules that must always hold
1. No minute is charged to two projects.
2. No gap, overlap or forgotten timer is settled without my approval, and no minute is charged on the word of a forgotten timer alone, or of a meeting that my calendar shows as tentative or free.
3. My rounded project totals add up exactly to the rounded weekly total, in decimal hours too.
4. Rounding moves no project by a whole billing unit or more, and no figure in decimal hours by a hundredth of an hour or more.
5. No sheet is written while a question is open. A new claim that contradicts an answer of mine is a question, even for time still to come.
6. An answer that I gave isn't lost, and changes only the minutes that I gave it for. An answer for a list changes exactly the minutes that were listed, and never an earlier answer.
7. My questions and my sheet don't change if I rename or duplicate a calendar file, keep an older copy of an appointment beside a newer one, or save someone else's reply or proposal.
8. Exports that each open also open when they're joined.
9. Ending a timer gives the same questions and sheet as writing that end in my timers file.

## Other rules
These are the ones that neither SPEC.md nor README.md gives.

**Time**
- A week runs from Monday to Sunday, and its files have its ISO year and number. Minutes are those that really passed, whatever the clocks did.
- Seconds are dropped from starts and ends alike.
- "Now" is when the program started, and the folder is read only then.
- Work outside her hours is always a question, even on a stopped timer.
- Two entries for one project count once, with no question, as when a timer for Acme runs through an Acme meeting.

**The folder**
- A calendar file whose name begins with a dot is ignored, and a settings.json that's a broken link counts as missing.
- A line of timers.csv that can't be read stops the program, as do a timers.csv that isn't UTF-8, bad settings, a damaged calendar file and a damaged file of answers or of timers' ends.
- A folder can be open in only one run at a time. Links that lead out of it aren't followed.
- If a save fails, it's shown and tried again. Answers and timers' ends that are still unsaved at the end are printed.
- A save replaces the whole file, even if something else has changed that file during the run.

**Timers**
- A running timer reaches to the next timer's start, to midnight or to now, whichever is first. It's a question unless a firm entry agrees with it.
- A timer that ran for more than 12 hours is forgotten whatever its name, and even if most of that was in another week. It's listed as "Timer", with its own start and end. In questions and suggestions, its minutes are treated as a running timer's.
- A timer's project needn't be in the settings. Names that differ only in case are one project, and one named "break" is a break.
- A timer whose whole name is a keyword for a break is a break. One whose name only mentions one, as "Lunch break" does, is claimed twice, unless it's a project in the settings.

**Ending a timer**
- e takes the last started of the stretch's timers that are running, forgotten or ended by her, and then the first in the file.
- The time is the first such time after the timer's start. One that the clocks skip is read as it would be in timers.csv, and 24:00 is midnight.
- An end may be as late as the timer would reach without any end of hers. Once it's accepted, it stands even if that reach later shrinks. A timer that starts before the year 0 in UTC can't be ended, since that start can't be saved.
- Her end belongs to each timer with that name, in any case, and that start. It applies in every week, also for suggestions. While the file has an end within 12 hours, hers is kept but does nothing.
- A timer that she ended is listed first among a stretch's entries. Another with the very same times, note and project is listed as hers too.

**Lists**
- A "New claim" is in no list, since she has answered for it.
- a compares the titles of firm and tentative appointments alike. A title that's there twice counts once. An untitled appointment makes a question unlike those without one.
- r takes a day's first three letters. A day alone means its shifts, and not the time between them. A range's times are read as those of her hours are. It leaves out breaks that are still to come too, but not one that's claimed twice.
- For a and r, the suggestions are for the first listed stretch, as it was cut.
- g goes by the stretches as they are before it fills any, whether entries or her answers settled them. A neighbor may be across midnight, but not in another week.
- After e, a, r or g, the selection goes to the first question that starts after the stretch that she was on, or round to the first.

**Keywords**
- Keywords match whole words, in any case. Their punctuation doesn't matter, except for +, #, @ and $, so "C++" isn't found in "room C". An appointment that mentions two projects, or a project and a break, is claimed twice. So is one that mentions none and lies under another entry.
- An emoji or an invisible character beside a word doesn't hide it, and one between letters ends the word. But a soft hyphen, a zero-width joiner or non-joiner, or an invisible mark is part of the word that it's inside, as an accent is.
- A keycap, such as 1️⃣, and ℹ️ are emoji, and not a digit or a letter. A keyword with neither emoji, letters, digits nor one of +, #, @ and $ is never found.
- A project that's listed twice in the settings, in any case, has its first spelling and all of its keywords.

**Calendars.** A calendar runs from BEGIN:VCALENDAR to its end, and a file may have several. An event outside any goes with the calendar before it.
- All-day, canceled and declined events are ignored. One that's tentative, marked free or not yet accepted is a question unless a firm entry agrees with it. That includes one whose "Show as" in Outlook (X-MICROSOFT-CDO-BUSYSTATUS) is TENTATIVE or FREE, in any case.
- An event is all-day if it has dates for times, or if Outlook marks it so. One that just runs from midnight to midnight isn't.
- Her reply is that of the first guest who has her `email`, as a mailto: address or in the parameter EMAIL.
- Each event that's directly inside a notice of cancellation (METHOD:CANCEL) is canceled, whatever its STATUS. One that follows the notice's end isn't.
- A calendar whose METHOD is COUNTER, DECLINECOUNTER, REFRESH or REPLY, in any case, is ignored. Its events are neither meetings nor copies, they're never listed as unreadable, and it defines no zone for the rest of its file. The one exception is an event in a REPLY where her reply is DECLINED, whatever other guests it lists.
- Appointments with the same times, title and projects count once, whatever their UIDs, unless just one is tentative.
- A zone is her own, whatever its file defines, if it has the name that hers is set by, or names a place that's the same zone in her computer's tz database or in the program's.
- Another zone that names a place is as its file defines it only if the program's tz database lacks it. Any other, such as EST, is taken from the database only if its file doesn't define it. In a file with several calendars, its own calendar's definition comes first.
- Daily, weekly, monthly and yearly repeats are followed, with their exceptions. An event with another kind (such as BYHOUR, BYWEEKNO or THISANDFUTURE), an unknown zone or bad times is left out, and listed on the screen by its title, whichever week it's in.
- An event with a RECURRENCE-ID is just one occurrence, at its own start and end, whatever RRULE, RDATE, EXDATE or EXRULE it carries. With THISANDFUTURE, it's the series that's left out and listed.
- An EXDATE or a RECURRENCE-ID that matches no occurrence makes tentative any occurrence of its series that starts on the date written in it, by the series' own clock. The moved occurrence itself counts, and so does another that was moved to that date. An exception in an old copy, or one that's dropped, does nothing.
- An exception with no zone is in her own, and one that's just a date is for the series' usual time. It matches even an occurrence that another exception has taken away.

**Copies of an appointment,** in this week and in those that suggestions draw on
- Events in different calendars with the same UID, and the same occurrence (RECURRENCE-ID) or none, are copies. A copy is ignored if another calendar has a newer one, even one that's canceled, declined or in another week. Calendars that differ only in line endings, folding or blank lines are duplicates.
- The higher SEQUENCE is newer, and then the later DTSTAMP. A SEQUENCE that's missing or unreadable is 0, and such a DTSTAMP is the oldest. One without a Z is in UTC too. The files' names, order and dates play no part.
- Events with no UID aren't copies, and nor are events within one calendar. If the calendar with the newest copy has older ones too, they all count, unless a different calendar has one as new.
- Where the newest copies tie, an occurrence that they all have, at the same times and for the same projects, counts once. Any other is tentative, and so is one that's tentative in any of them. That goes for moves too, so she's asked about both of two that tie at different times, even if one is in an old export.
- If the newest copy can't be read, it's listed, and no older copy is charged in its place. An ignored copy isn't listed.

**Moves.** A move is a moved or canceled occurrence. It replaces that occurrence of its series, whichever calendar has the series.
- A newest copy of the series drops a move if its own calendar lacks that occurrence, and it's later than the move, whether or not it excludes that date. It's later if it has a later DTSTAMP than the move, or if the move's calendar has the series only at a lower SEQUENCE.
- If every newest copy drops a move, the series speaks for that day.
- If only some do, the move is tentative, and replaces the series' occurrence. But it's firm if another calendar has a copy that ties with it, and that none drops.
- If any newest copy of a series is canceled, and not just declined, a move that isn't dropped is tentative.

**Answers**
- Clearing an answer for time that's still to come makes it "Still to come" again, even if it has a new claim.
- A project that she assigned time to, in this week or the last eight, stays a project even if its name becomes a keyword for a break.
- Undo goes back as far as the start of the run.

**Suggestions,** in order
- A break, for a running or forgotten timer outside her hours.
- What the stretch's entries claim: firm ones first, and then shorter ones.
- Her answer for the latest stretch with the same title.
- What had the most of that time on that weekday, however little, in at least two of the last eight weeks.
- The nearest project before it and after it that day.
- What had the most of that time in one of those weeks, and then her other projects.

**The sheet**
- A small project can be billed nothing.
- Only weekly totals are rounded to billing units. The days' columns show time worked.
- In decimal hours, the days and Worked may not add up to the last digit, and Change may not be just Billed less Worked. Where the projects' Billed gives or takes a hundredth, the spare hundredths go to the largest remainders, and in a tie to the higher row.
- On the sheet's screen and in its file, a project named Total, in any case, has " (project)" after it. The rows are sorted by the names alone. A project that's really named "Total (project)" has a row of its own, with the same title.
- The screen cuts long names short, however wide the terminal is, and says how much time is still to come. The file does neither.
- Writing a sheet replaces that week's file. If the file no longer matches the week, the screen says so.
