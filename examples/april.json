{
  "today": "2027-04-20",
  "branches": ["Hull", "Leeds", "York"],
  "suppliers": [
    {"name": "Acme", "allowance_percent": 5, "return_window_days": 365, "restocking_fee_percent": 15}
  ],
  "parts": [
    {"number": "alternator", "supplier": "Acme", "unit_cost": 120.00, "pack_size": 1},
    {"number": "brake-disc", "supplier": "Acme", "unit_cost": 25.00, "pack_size": 2},
    {"number": "spark-plug", "supplier": "Acme", "unit_cost": 2.50, "pack_size": 4, "restocking_fee_percent": 0}
  ],
  "purchases": [
    {"branch": "Hull", "supplier": "Acme", "amount": 2000.00},
    {"branch": "Leeds", "supplier": "Acme", "amount": 3000.00},
    {"branch": "York", "supplier": "Acme", "amount": 1600.00},
    {"branch": "Leeds", "supplier": "Acme", "amount": 800.00}
  ],
  "earlier_returns": [
    {"branch": "Leeds", "supplier": "Acme", "amount": 150.00},
    {"branch": "York", "supplier": "Acme", "amount": 140.00}
  ],
  "stock": [
    {"branch": "Hull", "part": "brake-disc", "units": 3, "received": "2026-01-10"},
    {"branch": "Leeds", "part": "brake-disc", "units": 4, "received": "2026-09-01"},
    {"branch": "York", "part": "alternator", "units": 1, "received": "2026-03-25"},
    {"branch": "York", "part": "spark-plug", "units": 6, "received": "2026-12-01"}
  ],
  "demand": [
    {"branch": "Hull", "part": "brake-disc", "expected_sales": 2, "minimum": 1},
    {"branch": "Leeds", "part": "brake-disc", "minimum": 2},
    {"branch": "York", "part": "spark-plug", "expected_sales": 1, "minimum": 4}
  ]
}
