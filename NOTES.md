# Notes

## Open questions about the spec
- **In decimal hours, may a project's Billed be a hundredth off its usual rounding, so that the column adds up?** Here it is, since rule 3 must always hold. Three projects that are each billed 0:10 read 0.17, 0.17 and 0.16, for a total of 0.50, where 0.17 each would invoice 0.51. It never happens if the billing unit is a multiple of 3 minutes, as 6 and 15 are.
- **Should an old export's move give way if the new export has that occurrence too?** Here it does only if the new export's copy of the move is itself newer, since an export's lower SEQUENCE for the series drops just the moves that the new one lacks. So if both moves have the same SEQUENCE and DTSTAMP but different times, they tie, and she's asked about both. Rule 8 could be read as taking the new export's.

## Rules that must always hold
1. No minute is charged to two projects.
2. No gap is filled without my approval, and no overlap or forgotten timer is settled without it.
3. My rounded project totals add up exactly to the rounded weekly total, in decimal hours too.
4. No project moves by a whole billing unit or more through rounding.
5. A sheet isn't written while a question is open.
6. An answer that I gave isn't lost, and changes only the minutes that I gave it for.
7. A meeting that my calendar shows as tentative or free is never charged on its own word.
8. Keeping an older copy of an appointment beside a newer one never changes my questions or my sheet.
9. Renaming my calendar files, or keeping an exact duplicate of one, never changes my questions or my sheet.
10. No minute is charged on the word of a forgotten timer alone.
11. No sheet is written while a new claim contradicts an answer of mine, even for time still to come.
12. An answer for a list changes exactly the minutes that were listed, and never an earlier answer of mine.
13. Ending a timer gives the same questions and sheet as writing that end in my timers file.
14. No figure in decimal hours is a hundredth of an hour or more from the time that it stands for.
15. `sheet_times` changes none of my questions or answers, and no project's units.
16. Someone else's reply or proposal never changes my questions or my sheet.
17. Exports that each open also open when they're joined.

## Other rules
**Time**
- A week runs from Monday to Sunday. Minutes are those that really passed, whatever the clocks did.
- Seconds are dropped from starts and ends alike.
- "Now" is when the program started, and the folder is read only then.
- Time that's still to come is charged only if she assigns it, and asks nothing unless a new claim contradicts that answer.
- Work outside her hours is always a question, even on a stopped timer.
- Two entries for one project count once, with no question, as when a timer for Acme runs through an Acme meeting.

**Timers**
- A running timer reaches to the next timer's start, to midnight or to now, whichever is first. It's a question unless a firm entry agrees with it.
- A stopped timer that ran for more than 12 hours is forgotten, whatever its name, and even if most of that was in another week. It keeps its start and end, and is still listed as "Timer". In questions and suggestions, its minutes are treated as a running timer's.
- A timer's project needn't be in the settings. Names that differ only in case are one project, and one named "break" is a break.
- A timer whose whole name is a keyword for a break is a break. One whose name only mentions one, as "Lunch break" does, is claimed twice, unless it's a project in the settings.
- A line that can't be read stops the program, as do bad settings, a damaged calendar file and a damaged file of answers or of timers' ends.

**Ending a timer**
- e takes the last started of the stretch's timers that are running, forgotten or ended by her, and then the first in the file.
- The time is the first such time after the timer's start. One that the clocks skip is read as it would be in timers.csv, and 24:00 is midnight.
- It's refused if it's more than 12 hours after the start, or later than the timer would reach without any end of hers. Once it's accepted, it stands even if the timer's reach later shrinks. A timer that starts before the year 0 in UTC can't be ended, since that start can't be saved.
- Her end belongs to each timer with that name, in any case, and that start. It applies in every week, also for suggestions, while the file has the timer as running or forgotten. While the file has an end within 12 hours, hers is kept but does nothing.
- A timer that she ended is listed first among a stretch's entries, as "You ended".

**Lists**
- No list has a minute that she has answered for, even a "New claim". Each listed stretch becomes an answer of its own, with the claims that were on it.
- a compares the titles of firm and tentative appointments alike. A title that's there twice counts once. An untitled appointment makes a question unlike those without one.
- r takes a day's first three letters. A day alone means its shifts, and not the time between them. A range's times are read as those of her hours are. It leaves out breaks, even those that are still to come.
- For a and r, the suggestions are for the first listed stretch, as it was cut.
- g goes by the stretches as they are before it fills any, whether entries or her answers settled them. A neighbor may be across midnight, but not in another week.
- After e, a, r or g, the selection goes to the first question that starts after the stretch that she was on, or round to the first.

**Calendars**
- Keywords match whole words, in any case. Their punctuation doesn't matter, except for +, #, @ and $, so "C++" isn't found in "room C". An appointment that mentions two projects, or a project and a break, is claimed twice. So is one that mentions none and lies under another entry.
- An emoji or an invisible character beside a word doesn't hide it, and one between letters ends the word. But a soft hyphen, a zero-width joiner or non-joiner, or an invisible mark is part of the word that it's inside, as an accent is.
- A keycap, such as 1️⃣, and ℹ️ are emoji, and not a digit or a letter. A keyword with neither emoji, letters, digits nor one of +, #, @ and $ is never found.
- All-day, canceled and declined events are ignored. One that's tentative, marked free or not yet accepted is a question unless a firm entry agrees with it. That includes one whose "Show as" in Outlook (X-MICROSOFT-CDO-BUSYSTATUS) is TENTATIVE or FREE, in any case.
- Her reply is that of the first guest who has her `email`, as a mailto: address or in the parameter EMAIL. If no guest has, the event counts as accepted.
- Each event in a notice of cancellation (METHOD:CANCEL) is canceled, whatever its STATUS.
- A calendar whose METHOD is COUNTER, DECLINECOUNTER, REFRESH or REPLY, in any case, is ignored. Its events are neither meetings nor copies, they're never listed as unreadable, and it defines no zone for the rest of its file. The one exception is an event in a REPLY where her reply is DECLINED, whatever other guests it lists. That's a copy like any other.
- A project that's listed twice in the settings, in any case, has its first spelling and all of its keywords.
- An event is all-day if it has dates for times, or if Outlook marks it so. One that just runs from midnight to midnight isn't.
- Appointments with the same times, title and projects count once, whatever their UIDs, unless just one is tentative.
- A zone is her own, whatever its file defines, if it has the name that hers is set by, or names a place that's the same zone in her computer's tz database or in the program's.
- Another zone that names a place, such as Europe/Berlin, is taken from the program's tz database if it's there. Any other, such as EST, is as its file defines it, or failing that as the database does. In a file with several calendars, its own calendar's definition comes first.
- Daily, weekly, monthly and yearly repeats are followed, with their exceptions. An event with another kind (such as BYHOUR, BYWEEKNO or THISANDFUTURE), an unknown zone or bad times is left out, and listed on the screen.
- An event with a RECURRENCE-ID is just one occurrence, at its own start and end, whatever RRULE, RDATE, EXDATE or EXRULE it carries. With THISANDFUTURE, it's the series that's left out and listed.
- An EXDATE or a RECURRENCE-ID that matches no occurrence makes tentative any occurrence of its series that starts on the date written in it, by the series' own clock. The moved occurrence itself still counts, and so does another that was moved to that date. An exception in an old copy, or one that's dropped, does nothing.
- An exception with no zone is in her own, and one that's just a date is for the series' usual time. It still matches an occurrence that another exception has taken away.

**Copies of an appointment,** in this week and in those that suggestions draw on
- Each calendar in a file, from BEGIN:VCALENDAR to its end, counts as a file of its own in these rules. An event outside any goes with the calendar before it. Calendars that differ only in line endings, folding or blank lines are duplicates.
- Events in different files with the same UID, and the same occurrence (RECURRENCE-ID) or none, are copies. A copy is ignored if another file has a newer one, even one that's canceled, declined or in another week.
- The higher SEQUENCE is newer, and then the later DTSTAMP. A SEQUENCE that's missing or unreadable is 0, and such a DTSTAMP is the oldest. One without a Z is still in UTC. The files' names, order and dates play no part.
- Events with no UID aren't copies, and nor are events within one file. If the file with the newest copy has older ones too, they all count, unless a different file has one as new.
- Where the newest copies tie, an occurrence that they all have, at the same times and for the same projects, counts once. Any other is tentative, and so is one that's tentative in any of them.
- If the newest copy can't be read, it's listed, and no older copy is charged in its place. An ignored copy isn't listed.
- A moved or canceled occurrence replaces that occurrence of its series, whichever file has the series.
- It's dropped itself if the series' newest copy is in another file, which lacks that occurrence and has a later DTSTAMP than the occurrence, whether or not it excludes that date. It's also dropped, whatever the DTSTAMPs, if that newest copy's file lacks it and its own file has the series, but only at a lower SEQUENCE. The series then speaks for that day.
- If the series' newest copies tie and only some would drop it, it's tentative, and still replaces the series' occurrence. It stays firm if another file has a copy that ties with it, and that none would drop.
- If any newest copy of a series is canceled, a moved occurrence that would otherwise count is tentative. Declining a series doesn't do this.

**Answers**
- An answer overrules the entries that she saw, and stands if they're removed. If another project or a break claims its minutes later, she's asked again at once, even if they're still to come. Clearing that answer makes them "Still to come" again.
- A project that she assigned time to, in this week or the last eight, stays a project even if its name becomes a keyword for a break.
- Undo goes back as far as the start of the run.
- A folder can be open in only one run at a time. Links that lead out of it aren't followed.
- If a save fails, it's shown and tried again. Answers and timers' ends that are still unsaved at the end are printed.

**Suggestions,** in order
- A break, for a running or forgotten timer outside her hours.
- What the stretch's entries claim: firm ones first, and then shorter ones.
- What she last answered for the same title.
- What filled that time on that weekday in at least two of the last eight weeks.
- The nearest project before it and after it that day.
- What filled that time in one of those weeks, and then her other projects.

**The sheet**
- The week is rounded down by default, so 39:59 bills as 39:45.
- Spare units go to the largest remainders, and in a tie to the project that came first in the week. A small project can be billed nothing.
- Only weekly totals are rounded to billing units. The days' columns show time worked.
- In decimal hours, each figure is the hundredth that's nearest to its own minutes. So the days and Worked may not add up to the last digit, and Change may not be just Billed less Worked.
- The one exception is the projects' Billed, where it wouldn't add up to the total's. Then the spare hundredths go to the largest remainders, and in a tie to the higher row.
- On the sheet's screen and in its file, a project named Total, in any case, has " (project)" after it. The rows are still sorted by the names alone. A project that's really named "Total (project)" has a row of its own, with the same title.
- Writing a sheet replaces that week's file. If the file no longer matches the week, the screen says so, as it does if the file has its times in the other form.
