{
  "places": 2,
  "rounding": "half_up",
  "sources": [
    {"function": "catalog.price_per_credit", "kind": "decimal", "places": 2},
    {"function": "catalog.aid_rate", "kind": "decimal", "places": 4},
    {"function": "credit_hours", "kind": "int"}
  ],
  "charges": [
    {"function": "ledger.post_charge", "argument": "amount", "position": 2}
  ]
}
