BEGIN:VCALENDAR
VERSION:2.0
PRODID:-//Where the Day Went//Example//EN
BEGIN:VEVENT
UID:1@example.com
DTSTAMP:20261101T000000Z
SUMMARY:Acme stand-up
DTSTART:20261102T090000
DTEND:20261102T092000
RRULE:FREQ=WEEKLY;BYDAY=MO,WE,TH
END:VEVENT
BEGIN:VEVENT
UID:2@example.com
DTSTAMP:20261101T000000Z
SUMMARY:Lunch
DTSTART:20261102T123000
DTEND:20261102T131500
RRULE:FREQ=WEEKLY;BYDAY=MO,TU,WE,TH
END:VEVENT
BEGIN:VEVENT
UID:3@example.com
DTSTAMP:20261101T000000Z
SUMMARY:TPS report review
DTSTART:20261207T110000
DTEND:20261207T114500
END:VEVENT
BEGIN:VEVENT
UID:4@example.com
DTSTAMP:20261101T000000Z
SUMMARY:Warehouse workshop
DTSTART:20261209T131500
DTEND:20261209T170000
END:VEVENT
BEGIN:VEVENT
UID:5@example.com
DTSTAMP:20261101T000000Z
SUMMARY:Call with Sam
DTSTART:20261211T110000
DTEND:20261211T120000
END:VEVENT
END:VCALENDAR
