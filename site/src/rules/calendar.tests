fn number_on(date: Str) -> Int {
  number_for((time.Date.parse(date) else panic("not a date")).day_number())
}

test number_on {
  "2027-01-01" => 1
  "2027-01-09" => 9
  "2027-03-01" => 60
  "2029-09-25" => 999
  "2029-09-26" => 1
  "2026-12-31" => 999
  "2024-04-07" => 1
  "2024-04-06" => 999
}
