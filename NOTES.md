# Notes

## Open questions about the spec
- **Which way is the week rounded?** The spec says "without inventing time", so the weekly total is rounded down, and 39:59 bills as 39:45. The setting `"round_week": "nearest"` gives the usual rounding.
- **Is a stretch "claimed twice" if both entries name the same project?** Here it isn't. A timer for Acme that runs through an Acme meeting is counted once, with no question.
- **What about the rest of Friday?** Time that's still to come isn't charged, and doesn't hold up the sheet. She can assign it herself.

## Rules that must always hold
1. No minute is charged to two projects.
2. No gap is filled without my approval, and no overlap or forgotten timer is settled without it.
3. My rounded project totals add up exactly to the rounded weekly total.
4. No project moves by a whole billing unit or more through rounding.
5. A sheet isn't written while a question is open.
6. An answer that I gave isn't lost, and changes only the minutes that I gave it for.
