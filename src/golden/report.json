{
  "program": "game",
  "is_complete": true,
  "budget": 500,
  "sampling": {"longest_ms": 1000, "min_windows": 1},
  "is_undersampled": false,
  "cold_files": [{"name": "/movie", "loaded": 200, "touched_in_discarded": false}],
  "cold_other": [{"name": "[stack]", "loaded": 90, "touched_in_discarded": true}],
  "scenes": [
    {
      "name": "menu", "verdict": "within_budget", "is_undersampled": false,
      "visits": 1, "played_ms": 1100, "watched_ms": 1000, "discarded_windows": 1,
      "loaded": 1190, "touched": 400, "unmeasured": 0, "unread_windows": 0,
      "curve": [
        {"window_ms": 100, "windows": 1, "lasted_ms": 110, "touched": 100},
        {"window_ms": 1000, "windows": 1, "lasted_ms": 1010, "touched": 400}
      ],
      "cold": [
        {"name": "/movie", "loaded": 300, "touched_in_discarded": false},
        {"name": "[stack]", "loaded": 90, "touched_in_discarded": true}
      ],
      "regions": [
        {"name": "[heap]", "loaded": 800, "curve": [100, 400]},
        {"name": "/movie", "loaded": 300, "curve": [0, 0]},
        {"name": "[stack]", "loaded": 90, "curve": [0, 0]}
      ]
    },
    {
      "name": "boss", "verdict": "over_budget", "is_undersampled": true,
      "visits": 1, "played_ms": 200, "watched_ms": 100, "discarded_windows": 0,
      "loaded": 1090, "touched": 600, "unmeasured": 2048, "unread_windows": 1,
      "curve": [
        {"window_ms": 100, "windows": 1, "lasted_ms": 105, "touched": 600},
        {"window_ms": 1000, "windows": 0, "lasted_ms": null, "touched": null}
      ],
      "cold": [],
      "regions": [
        {"name": "[heap]", "loaded": 800, "curve": [600, null]},
        {"name": "/movie", "loaded": 200, "curve": [0, null]},
        {"name": "[stack]", "loaded": 90, "curve": [0, null]}
      ]
    },
    {
      "name": "exit", "verdict": "unknown", "is_undersampled": true,
      "visits": 1, "played_ms": 50, "watched_ms": 0, "discarded_windows": 0,
      "loaded": null, "touched": null, "unmeasured": 0, "unread_windows": 0,
      "curve": [
        {"window_ms": 100, "windows": 0, "lasted_ms": null, "touched": null},
        {"window_ms": 1000, "windows": 0, "lasted_ms": null, "touched": null}
      ],
      "cold": [],
      "regions": []
    }
  ]
}
