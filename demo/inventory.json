{
  "cards": [
    {
      "url": "http://127.0.0.1:8701",
      "request_limit": 3,
      "window_seconds": 1,
      "racks": [
        { "name": "A01", "neutral_rating_amps": 32 },
        { "name": "A02", "neutral_rating_amps": 20 },
        { "name": "A03", "neutral_rating_amps": 32 }
      ]
    },
    {
      "url": "http://127.0.0.1:8702",
      "request_limit": 2,
      "window_seconds": 1,
      "racks": [
        { "name": "B01", "neutral_rating_amps": 16 },
        { "name": "B02", "neutral_rating_amps": 16, "assumed_thd_percent": 30 }
      ]
    }
  ]
}
