[
  {"currency": "KWD", "amount": "1.250"},
  {"currency": "USD", "amount": 12.505}
]
