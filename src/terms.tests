test "each term comes from the offer that's best for it" {
  high_wage = Terms { monthly_wage: 900, overtime_rate: 2, leave_days: 3, termination_days: 0 }
  low_wage = Terms { monthly_wage: 600, overtime_rate: 4, leave_days: 2.5, termination_days: 60 }
  expect best_of([high_wage, low_wage])
    == Terms { monthly_wage: 900, overtime_rate: 4, leave_days: 3, termination_days: 60 }
}
