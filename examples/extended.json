{
  "seafarer": "Ramon Dela Cruz",
  "currency": "USD",
  "service": {
    "joined": "2026-01-10",
    "left": "2026-05-20",
    "ending": "ship_sold",
    "rank": "OS",
    "rank_changes": [{ "from": "2026-03-01", "rank": "AB" }]
  },
  "contracts": [
    {
      "name": "Original", "signed": "2026-01-05", "from": "2026-01-10", "until": "2026-04-09", "rank": "OS",
      "terms": { "monthly_wage": 620, "overtime_rate": 3.75, "leave_days": 2.5, "termination_days": 30 }
    },
    {
      "name": "Extension", "signed": "2026-04-16", "from": "2026-04-16", "until": "2026-07-31", "rank": "OS",
      "terms": { "monthly_wage": 480, "overtime_rate": 3, "leave_days": 2.5, "termination_days": 0 }
    }
  ],
  "minimums": [
    {
      "name": "OS scale", "rank": "OS", "from": "2026-01-01",
      "terms": { "monthly_wage": 520, "overtime_rate": 3.13, "leave_days": 2.5, "termination_days": 60 }
    },
    {
      "name": "AB scale", "rank": "AB", "from": "2026-01-01",
      "terms": { "monthly_wage": 690, "overtime_rate": 4.15, "leave_days": 2.5, "termination_days": 60 }
    }
  ],
  "overtime": [
    { "date": "2026-02-01", "until": "2026-02-28", "hours": 56 },
    { "date": "2026-04-20", "hours": 6.5 }
  ],
  "payments": [
    { "date": "2026-02-14", "kind": "cash_advance", "amount": 200, "confirmed": true },
    { "date": "2026-04-02", "kind": "cash_advance", "amount": 150, "confirmed": false }
  ],
  "deductions": [
    { "date": "2026-01-31", "kind": "recruitment_fee", "amount": 250 },
    { "date": "2026-03-31", "kind": "social_security", "amount": 45, "authority": "Social Security Act" }
  ],
  "transfers": [
    {
      "reference": "FEB", "date": "2026-02-28", "amount": 500,
      "receipts": [{ "date": "2026-03-04", "amount": 500, "evidence": "bank statement" }]
    },
    {
      "reference": "MAR", "date": "2026-03-31", "amount": 500,
      "receipts": [{ "date": "2026-04-09", "amount": 320, "evidence": "bank statement" }]
    },
    { "reference": "APR", "date": "2026-04-30", "amount": 500 }
  ]
}
