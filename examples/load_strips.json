{
  "tables": {
    "machines": { "A": { "tests": { "helix": 1 } } },
    "instruments": { "mirror": { "category": "solid" } },
    "categories": {
      "solid": {
        "strips": ["type 4"],
        "cycles": { "B134": { "min_celsius": 134, "max_celsius": 137, "min_hold_seconds": 180 } }
      }
    },
    "wrappings": { "pouch": { "cycles": ["B134"], "shelf_days": 30 } }
  },
  "machine_tests": [
    { "machine": "A", "kind": "helix", "at": "2027-01-07T08:00:00+09:00", "outcome": "passed" }
  ],
  "loads": {
    "A-41": {
      "machine": "A", "cycle": "B134",
      "started": "2027-01-07T12:30:00+09:00", "finished": "2027-01-07T13:15:00+09:00",
      "readings": { "lowest_celsius": 134.4, "highest_celsius": 135.6, "hold_seconds": 200 },
      "strips": [{ "kind": "type 4", "outcome": "passed" }]
    },
    "A-42": {
      "machine": "A", "cycle": "B134",
      "started": "2027-01-07T14:30:00+09:00", "finished": "2027-01-07T15:15:00+09:00",
      "readings": { "lowest_celsius": 134.2, "highest_celsius": 135.1, "hold_seconds": 200 },
      "strips": [{ "kind": "type 4", "outcome": "failed" }]
    },
    "A-43": {
      "machine": "A", "cycle": "B134",
      "started": "2027-01-07T17:00:00+09:00", "finished": "2027-01-07T17:45:00+09:00",
      "readings": { "lowest_celsius": 134.3, "highest_celsius": 135.4, "hold_seconds": 200 },
      "strips": [{ "kind": "type 4" }]
    }
  },
  "packs": {
    "P-101": {
      "contents": { "mirror": 2 },
      "load": "A-41", "wrapping": "pouch", "condition": "intact"
    },
    "P-102": {
      "contents": { "mirror": 2 },
      "load": "A-41", "wrapping": "pouch", "condition": "intact",
      "strips": [{ "kind": "type 4", "outcome": "pending" }]
    },
    "P-103": {
      "contents": { "mirror": 2 },
      "load": "A-41", "wrapping": "pouch", "condition": "intact",
      "strips": [{ "kind": "type 4", "outcome": "failed" }]
    },
    "P-104": {
      "contents": { "mirror": 2 },
      "load": "A-42", "wrapping": "pouch", "condition": "intact"
    },
    "P-105": {
      "contents": { "mirror": 2 },
      "load": "A-43", "wrapping": "pouch", "condition": "intact"
    }
  }
}
