{
  "seafarer": "Ana Reyes",
  "currency": "USD",
  "service": { "joined": "2026-01-01", "left": "2026-02-28", "ending": "resigned", "rank": "AB" },
  "contracts": [
    {
      "name": "Original", "signed": "2025-12-20", "from": "2026-01-01", "until": "2026-09-30", "rank": "AB",
      "terms": { "monthly_wage": 1200, "overtime_rate": 7, "leave_days": 3, "termination_days": 60 }
    }
  ],
  "minimums": [
    {
      "name": "AB scale", "rank": "AB", "from": "2026-01-01",
      "terms": { "monthly_wage": 690, "overtime_rate": 4.15, "leave_days": 2.5, "termination_days": 60 }
    }
  ],
  "transfers": [
    {
      "reference": "JAN", "date": "2026-01-31", "amount": 500,
      "fee": { "amount": 10, "authority": "CBA art. 6" },
      "receipts": [
        { "date": "2026-02-02", "amount": 27440, "currency": "PHP", "paid_rate": 56, "evidence": "passbook" }
      ]
    },
    {
      "reference": "FEB", "date": "2026-02-28", "amount": 500,
      "fee": { "amount": 12 },
      "receipts": [
        { "date": "2026-03-02", "amount": 300, "evidence": "dollar account" },
        { "date": "2026-03-03", "amount": 11200, "currency": "PHP", "evidence": "passbook" }
      ]
    }
  ],
  "rates": [
    { "currency": "PHP", "date": "2026-02-02", "rate": 58, "source": "Central bank" },
    { "currency": "PHP", "date": "2026-02-27", "rate": 57.625, "source": "Central bank" }
  ]
}
