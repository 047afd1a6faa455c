{
  "hours": {
    "mon": ["09:00-17:00"],
    "tue": ["09:00-17:00"],
    "wed": ["09:00-17:00"],
    "thu": ["09:00-17:00"],
    "fri": ["09:00-12:00", "13:00-15:00"]
  },
  "billing_unit_minutes": 15,
  "round_week": "down",
  "projects": [
    { "name": "Acme", "keywords": ["warehouse"] },
    { "name": "Globex" },
    { "name": "Initech", "keywords": ["TPS"] },
    { "name": "Admin", "keywords": ["invoices"] }
  ],
  "breaks": ["lunch", "dentist"],
  "email": "ann@example.com"
}
