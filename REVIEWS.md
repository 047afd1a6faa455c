# Reviews

## 6 January 2027
I read the code against the spec, and typed into the built program with odd calendars, timers and settings: other programs' ways of writing events, extreme dates, control characters, pasted keys, links, a folder removed while in use, and thousands of files. About 7,900 drawn repeat rules gave as many meetings in their week as Python's dateutil did. `stet test --for 5m` found nothing. Nor did I find a fault in cutting the week, in rounding or in saving.

### Bugs, worst first
All are fixed. The first six charged time with no question.

| Input | The right answer | What it did |
|-|-|-|
| An Outlook all-day event, written from midnight to midnight with `X-MICROSOFT-CDO-ALLDAYEVENT:TRUE` | It's ignored, as all-day events are | Charged the whole working day |
| A call that she declined, with her address in the guest's `EMAIL`, as Apple writes it | It's ignored, as declined events are | Charged it |
| A saved cancellation, with `METHOD:CANCEL` and no `STATUS` | The meeting is ignored, as canceled ones are | Charged it |
| "Interview in room C" with a project C++, or "Haircut at 12" with a keyword #12 | It mentions no project | Charged that project |
| A timer named "Lunch break", with the keyword "lunch" for breaks | It isn't billed unasked, since those keywords are for timers too | Billed it as a project |
| A summer meeting in a zone named EST, which its file defines with summer time | The file's time | Charged the hour after |
| Acme listed in the settings, and again as ACME with a keyword | They're one project | Panicked, and showed no week |
| "lunch" made a keyword for breaks, after she overruled a timer named Lunch | Typing "lunch" makes a break | Billed a project Lunch |
| 3,000 files of one meeting each, in Outlook's zones | It opens at once | Took 18 seconds |

### For the owner to decide
I saw each of these, and left it as it was. The owner has since decided that the fifth stays, and the other six are fixed. NOTES.md has the rules as they are now.

1. **A timer that was forgotten, and stopped days later, is charged.** One from Friday 15:00 to Tuesday 09:05 bills all of Monday. Only the nights are questions.
2. **An old export's moved occurrence outlives the move,** against rule 8. Last week's export has a call moved to 15:00, and this week's has just the series. 15:00 is charged, even if the series is now marked free.
3. **An exception that matches no occurrence is passed over in silence.** That happens if an EXDATE lacks its series' zone and she's in another, or if a RECURRENCE-ID says midnight. The deleted meeting is charged, and a moved one is charged twice.
4. **Events within one file all count.** Two exports joined into one file charge a moved call twice, and a canceled series leaves its moved occurrences charged. They could be questions.
5. **An appointment that vanished from the newer export is still charged,** as README.md warns. Many calendars delete a canceled meeting, so this may be the likeliest way to bill one.
6. **An answer for time still to come drops out of the sheet if a new entry contradicts it.** It shows as "Still to come", with no question until that time has passed. She could be asked at once.
7. **A project named Total gives the sheet two rows of that name.** The last is the week's.

## 7 January 2027
I read the code against the spec, and typed into the built program, above all with e, a, r, g and decimal hours. 600 drawn weeks, in four zones and across changes of the clocks, got random keys, clicks and restarts. Their sheets matched a model that I wrote in Python, and their saved answers were the same in both forms. 1,500 folders with a file cut short or its digits changed either opened or were refused, with no panic. I also tried saved invitations, odd names and CSV, links, a second run, files replaced or removed while in use, and five years of weekly exports, which opened in 3 seconds. I found no fault in the four keys, in rounding or in decimal hours.

### Bugs, worst first
All are fixed. The week is that of Monday 7 December 2026, in Berlin, with the hours 09:00-12:00 on Monday, the project Acme and the `email` ann@example.com. In the first two, her export has an "Acme call" that she organizes on Monday 09:00-10:00, stamped 1 December. Beside it is a message that she saved from her mail, with the same UID, stamped 2 December, whose only guest is Bob. Both follow from the rule in NOTES.md that the newest copy counts, but a guest's message changes nothing in her calendar.

| Input | The right answer | What it did |
|-|-|-|
| Bob proposes 10:00-12:00 instead, with `METHOD:COUNTER`. She never agrees | 09:00-10:00 is Acme, or else she's asked. A proposal isn't a meeting | Billed 10:00-12:00 with no question, and left 09:00-10:00 unclaimed |
| Her call has `X-MICROSOFT-CDO-BUSYSTATUS:TENTATIVE`. Bob declines, with `METHOD:REPLY` and the same times | It's a question, by rule 7, as it is without his reply | Billed 1:00 with no question. It also billed a day that her weekly series has as an EXDATE, when his reply had the RRULE alone |
| Two exports are joined into one file, and the second begins with a byte-order mark. Each opens as a file of its own | It opens, since README.md says that she can join them | Refused to start: "it's cut short, or a BEGIN and an END don't match" |

### For the owner to decide
I saw each of these, and left it as it was. The first five can bill time that she didn't work, with no question.

1. **Stopping a timer late overrules the end that she gave it,** as README.md says. She ends a 09:00 timer at 11:00 with e, and stops it in her timer program at 17:00. All 8:00 are billed, unless she had answered for the afternoon. That could be a question.
2. **An `email` that matches no guest makes every invitation count as accepted.** With `"ann@example.com "` or `"Ann <ann@example.com>"`, a call that she declined is billed. Such a setting could be refused.
3. **A saved cancellation of one occurrence is undone by a later export that still has the plain series.** That's the rule for old exports, but it also happens if she never applied the cancellation to her calendar.
4. **A series whose UNTIL is before its start is billed for its first day.** Python's dateutil gives it no occurrence.
5. **A timer named "Coffee break" is billed as a project,** unless "break" or "coffee" is in `breaks`. One named just "break" never is.
6. **r includes lunch if a timer ran through it,** since that hour is "Claimed twice" and not a break. The list shows it, but not that it's lunch. `Mon` and then 1 billed 8:00 for a 09:00-17:00 day with an hour's lunch.
7. **A sheet that's written with time still to come looks finished.** The screen says what isn't counted, but the file doesn't.
8. **A file of answers that's replaced during a run is overwritten by the next answer,** with no warning. That could lose answers in a folder that's synced between two computers.
9. **A settings.json that's a broken link counts as missing,** so the default hours and billing unit apply with no warning.
10. **With work on a weekend, the sheet's screen cuts names to 11 columns, however wide the terminal is.** "Acme Website Phase 1" and "Acme Website Phase 2" both read "Acme Websi…". With a project named Total and all seven days, a Monday of 10 hours or more touches the name, as in "Total (project)11.00". The file is right in both cases.

## 7 January 2027, again
I looked where the last review didn't: keywords, time zones, suggestions, the current week, the turn of the year, odd timers files and the terminal itself. A daily call was compared with Python's zoneinfo for 553 home zones, in a week when the clocks change if they have one, both in her own zone and in one that's defined as Outlook does it. Just one of those 1,106 sheets differed, which led to the second bug. 300 runs with random keys, pastes, scrolling and resizing down to one cell, each ended by a signal, gave no panic, and each folder opened again. I found no fault in cutting the week, in rounding or in saving.

### Bugs, worst first
All are fixed. The first five billed time with no question. The week is that of Monday 7 December 2026, in Berlin, with the hours 09:00-12:00 on Monday, the project Acme and "lunch" in `breaks`. "The series" is an "Acme call" on Mondays 09:00-10:00, weekly from 2 November.

| Input | The right answer | What it did |
|-|-|-|
| Acme has the keyword "⚙️" (U+2699 U+FE0F), and "✈️ Flight to Rome" (U+2708 U+FE0F) is at 09:00-10:00 | It's the question "No project", since its title mentions no keyword | Billed Acme 1:00, and charged it for "❤️ Date with Sam" too. With "☕️" (U+2615 U+FE0F) in `breaks`, "☎️ Call with Sam" became a break. Yet the keyword "🚀" isn't found in "🚀 Launch" |
| `TZ` is America/Vancouver, on a computer whose tz database is 2025b. An "Acme call" is at 10:00-11:00 with `TZID=America/Vancouver`, and an Acme timer has the same times | 1:00. Both say 10:00 in her own zone, so they're the same hour | Put the call at 09:00-10:00, and billed 2:00. The call was also an hour off in Edmonton, Winnipeg and Casablanca, but not in Toronto. Stet's own tz database is 2026f |
| One calendar has the series, and its occurrence of 9 November moved to 11:00-12:00. That event has a RECURRENCE-ID, and also repeats the series' RRULE | 1:00, or else she's asked. A moved occurrence replaces just that occurrence | Billed 2:00 on 7 December, for both 09:00 and 11:00 |
| An old export has the series, and 7 December moved to 11:00-12:00, with `SEQUENCE:1`. A new one has just the series, with `SEQUENCE:2` and an EXDATE for that day. Their DTSTAMPs are all the same, or all missing | Nothing is billed, as with the new export alone, by rule 8 and README.md. The finer rule in NOTES.md asks for a later DTSTAMP, and so falls short of rule 8 | Billed 11:00-12:00 |
| "🍽️Lunch at Acme" (U+1F37D U+FE0F, and no space) is at 09:00-10:00 | It's claimed twice, as it is with a space, and as "🍕Lunch at Acme" is | Billed Acme 1:00. It also missed "Lunch" after an invisible U+200E, and charged "⚙️Globex call with Acme" to Acme alone, when Globex was a project |
| Two exports are joined by `cat`, and the first has no newline after END:VCALENDAR. Each opens as a file of its own | It opens, since README.md says that she can join them | Refused to start: "it's cut short, or a BEGIN and an END don't match". This is like the last review's third bug, but with no byte-order mark |

### For the owner to decide
I saw each of these, and left it as it was. The first five can bill time that she didn't work, with no question.

1. **`email` takes just one address.** If she also has an account at a client, a call that she declined from there is billed.
2. **A second claim for the same project, or for a break, isn't a new claim.** She gives an hour of "Lunch" to Acme. A later export adds "Dentist" there, which is a break too, and the sheet still bills the hour. Likewise, a tentative Acme call that she called a break stays one when an Acme timer turns up for it. Rule 11 could be read as asking her again.
3. **A moved occurrence is billed after its series has ended.** That happens if the series' UNTIL is before the occurrence, or if the series was canceled from an earlier date by THISANDFUTURE. When the whole series is canceled, it's a question.
4. **Outlook's "Out of office" counts as a firm meeting.** "Off sick, Bob covers Acme", with `X-MICROSOFT-CDO-BUSYSTATUS:OOF`, is charged to Acme.
5. **Different appointments with the same UID are taken as copies.** If two calendars each number their events from 1, "Bin day" in 2025 hides this week's Acme call, and a Globex timer under that call is billed.
6. **A timer isn't matched to a project's keywords, or to its name with other spacing.** A timer "warehouse" gets a row of its own, though that's Acme's keyword. "Acme Labs" with one space and with two are two rows, which are rounded separately.
7. **The list of appointments that couldn't be read has no dates or files.** One from 2015 is listed beside one of this week, and she can't tell which matters. The sheet can be written either way.
8. **Two suggestions are weaker than NOTES.md says.** Five minutes of Globex in each of two earlier weeks count as having "filled" a gap of three hours. "What she last answered for the same title" is her answer that's latest in the week, and not the one that she gave last.
9. **Exports that tie are slow to open, if there are years of them.** 260 weekly exports of three series, each with three moved occurrences a week, took 19 seconds when an unchanged event kept its DTSTAMP. With a new DTSTAMP in each export, they took 1 second.
