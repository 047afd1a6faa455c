# Reviews

## 6 January 2027
I read the code against the spec, and typed into the built program with odd calendars, timers and settings: other programs' ways of writing events, extreme dates, control characters, pasted keys, links, a folder removed while in use, and thousands of files. About 7,900 drawn repeat rules gave as many meetings in their week as Python's dateutil did. `stet test --for 5m` found nothing. Nor did I find a fault in cutting the week, in rounding or in saving.

### Bugs, worst first
All are fixed. The first six charged time with no question.

| Input | The right answer | What it did |
|-|-|-|
| An Outlook all-day event, written from midnight to midnight with `X-MICROSOFT-CDO-ALLDAYEVENT:TRUE` | It's ignored, as all-day events are | Charged the whole working day |
| A call that she declined, with her address in the guest's `EMAIL`, as Apple writes it | It's ignored, as declined events are | Charged it |
| A saved cancellation, with `METHOD:CANCEL` and no `STATUS` | The meeting is ignored, as canceled ones are | Charged it |
| "Interview in room C" with a project C++, or "Haircut at 12" with a keyword #12 | It mentions no project | Charged that project |
| A timer named "Lunch break", with the keyword "lunch" for breaks | It isn't billed unasked, since those keywords are for timers too | Billed it as a project |
| A summer meeting in a zone named EST, which its file defines with summer time | The file's time | Charged the hour after |
| Acme listed in the settings, and again as ACME with a keyword | They're one project | Panicked, and showed no week |
| "lunch" made a keyword for breaks, after she overruled a timer named Lunch | Typing "lunch" makes a break | Billed a project Lunch |
| 3,000 files of one meeting each, in Outlook's zones | It opens at once | Took 18 seconds |

### For the owner to decide
I saw each of these, and left it as it was. The owner has since decided that the fifth stays, and the other six are fixed. NOTES.md has the rules as they are now.

1. **A timer that was forgotten, and stopped days later, is charged.** One from Friday 15:00 to Tuesday 09:05 bills all of Monday. Only the nights are questions.
2. **An old export's moved occurrence outlives the move,** against rule 8. Last week's export has a call moved to 15:00, and this week's has just the series. 15:00 is charged, even if the series is now marked free.
3. **An exception that matches no occurrence is passed over in silence.** That happens if an EXDATE lacks its series' zone and she's in another, or if a RECURRENCE-ID says midnight. The deleted meeting is charged, and a moved one is charged twice.
4. **Events within one file all count.** Two exports joined into one file charge a moved call twice, and a canceled series leaves its moved occurrences charged. They could be questions.
5. **An appointment that vanished from the newer export is still charged,** as README.md warns. Many calendars delete a canceled meeting, so this may be the likeliest way to bill one.
6. **An answer for time still to come drops out of the sheet if a new entry contradicts it.** It shows as "Still to come", with no question until that time has passed. She could be asked at once.
7. **A project named Total gives the sheet two rows of that name.** The last is the week's.
