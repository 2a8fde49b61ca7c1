{
  "tables": {
    "machines": {
      "A": { "tests": { "helix": 1, "spore": 7 } },
      "B": { "tests": { "helix": 1 } }
    },
    "instruments": {
      "mirror": { "category": "solid" },
      "forceps": { "category": "solid" },
      "handpiece": { "category": "hollow" }
    },
    "categories": {
      "solid": {
        "strips": ["type 4"],
        "cycles": {
          "B134": { "min_celsius": 134, "max_celsius": 137, "min_hold_seconds": 180 },
          "B121": { "min_celsius": 121, "max_celsius": 124, "min_hold_seconds": 900 }
        }
      },
      "hollow": {
        "strips": ["type 5"],
        "cycles": {
          "B134": {
            "min_celsius": 134, "max_celsius": 137, "min_hold_seconds": 210,
            "min_kpa": 203, "min_drying_seconds": 600
          }
        }
      }
    },
    "wrappings": {
      "pouch": { "cycles": ["B134", "B121"], "shelf_days": 30 }
    }
  },
  "machine_tests": [
    { "machine": "A", "kind": "spore", "at": "2027-01-04T08:30:00+09:00", "outcome": "passed" },
    { "machine": "A", "kind": "helix", "at": "2027-01-07T08:00:00+09:00", "outcome": "passed" },
    { "machine": "B", "kind": "helix", "at": "2027-01-07T08:00:00+09:00", "outcome": "passed" },
    { "machine": "B", "kind": "helix", "at": "2027-01-08T08:00:00+09:00", "outcome": "failed" }
  ],
  "loads": {
    "A-41": {
      "machine": "A", "cycle": "B134",
      "started": "2027-01-07T12:30:00+09:00", "finished": "2027-01-07T13:15:00+09:00",
      "readings": {
        "lowest_celsius": 134.4, "highest_celsius": 135.6, "hold_seconds": 200,
        "lowest_kpa": 208, "drying_seconds": 900
      }
    },
    "B-17": {
      "machine": "B", "cycle": "B121",
      "started": "2027-01-07T17:00:00+09:00", "finished": "2027-01-07T18:00:00+09:00",
      "readings": { "lowest_celsius": 121.5, "highest_celsius": 122.8, "hold_seconds": 1200 }
    }
  },
  "packs": {
    "P-101": {
      "contents": { "mirror": 2 }, "kit": "exam",
      "load": "A-41", "wrapping": "pouch", "condition": "intact",
      "strips": [{ "kind": "type 4", "outcome": "passed" }]
    },
    "P-102": {
      "contents": { "mirror": 1, "handpiece": 1 }, "kit": "filling",
      "load": "A-41", "wrapping": "pouch", "condition": "intact",
      "strips": [
        { "kind": "type 4", "outcome": "passed" },
        { "kind": "type 5", "outcome": "passed" }
      ]
    },
    "P-103": {
      "contents": { "mirror": 1 }, "kit": "extraction",
      "load": "A-41", "wrapping": "pouch", "condition": "intact",
      "strips": [{ "kind": "type 4", "outcome": "pending" }]
    },
    "P-104": {
      "contents": { "forceps": 2 }, "kit": "extraction",
      "load": "B-17", "wrapping": "pouch", "condition": "intact",
      "strips": [{ "kind": "type 4", "outcome": "passed" }]
    }
  },
  "kits": {
    "exam": { "needs": { "mirror": 2 } },
    "filling": { "needs": { "mirror": 1, "handpiece": 1 } },
    "extraction": { "needs": { "mirror": 1, "forceps": 2 } }
  }
}
