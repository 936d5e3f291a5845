{
  "margin_ms": 200,
  "fault_currents_amps": [1000, 4000, 12000],
  "breakers": [
    { "id": "intake", "old_ms": [2400, 1500, 1000], "new_ms": [2600, 1500, 900] },
    { "id": "north", "fed_by": "intake", "old_ms": [1400, 700, 300], "new_ms": [1000, 700, 500] },
    { "id": "mill", "fed_by": "north", "old_ms": [1200, 400, 100], "new_ms": [800, 400, 300] },
    { "id": "school", "fed_by": "north", "old_ms": [600, 300, 80], "new_ms": [500, 250, 60] }
  ]
}
