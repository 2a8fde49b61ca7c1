{
  "tables": {
    "machines": {
      "A": { "tests": { "spore": 10 }, "incubation_days": { "spore": 3 } },
      "B": { "tests": { "helix": 1 } }
    },
    "instruments": {
      "mirror": { "category": "solid" },
      "screw": { "category": "implant" }
    },
    "categories": {
      "solid": {
        "strips": ["type 4"],
        "cycles": { "B134": { "min_celsius": 134, "max_celsius": 137, "min_hold_seconds": 180 } }
      },
      "implant": {
        "strips": ["type 5"],
        "load_tests": ["spore"],
        "cycles": { "B134": { "min_celsius": 134, "max_celsius": 137, "min_hold_seconds": 180 } }
      }
    },
    "wrappings": {
      "pouch": { "cycles": ["B134"], "shelf_days": 30 }
    }
  },
  "machine_tests": [
    { "machine": "A", "kind": "spore", "at": "2026-12-31T12:40:00+09:00", "outcome": "passed" },
    { "machine": "B", "kind": "helix", "at": "2027-01-07T08:00:00+09:00", "outcome": "passed" },
    { "machine": "A", "kind": "spore", "at": "2027-01-07T12:40:00+09:00", "outcome": "pending" },
    { "machine": "B", "kind": "helix", "at": "2027-01-08T08:00:00+09:00", "outcome": "failed" }
  ],
  "loads": {
    "A-41": {
      "machine": "A", "cycle": "B134",
      "started": "2027-01-07T12:30:00+09:00", "finished": "2027-01-07T13:15:00+09:00",
      "readings": { "lowest_celsius": 134.4, "highest_celsius": 135.6, "hold_seconds": 200 }
    },
    "B-17": {
      "machine": "B", "cycle": "B134",
      "started": "2027-01-07T17:00:00+09:00", "finished": "2027-01-07T18:00:00+09:00",
      "readings": { "lowest_celsius": 134.2, "highest_celsius": 135.1, "hold_seconds": 200 }
    }
  },
  "packs": {
    "P-101": {
      "contents": { "mirror": 2 },
      "load": "A-41", "wrapping": "pouch", "condition": "intact",
      "strips": [{ "kind": "type 4", "outcome": "passed" }]
    },
    "P-102": {
      "contents": { "mirror": 2 },
      "load": "A-41", "wrapping": "pouch", "condition": "intact",
      "strips": [{ "kind": "type 4", "outcome": "passed" }]
    },
    "P-105": {
      "contents": { "screw": 2 },
      "load": "A-41", "wrapping": "pouch", "condition": "intact",
      "strips": [{ "kind": "type 5", "outcome": "passed" }]
    }
  },
  "uses": [
    { "visit": "V-1", "pack": "P-102", "load": "A-41", "at": "2027-01-07T15:00:00+09:00" },
    { "visit": "V-2", "pack": "P-090", "load": "B-17", "at": "2027-01-07T18:30:00+09:00" }
  ]
}
