{
  "years": [
    { "name": "2024/25", "first_day": "2024-04-01", "last_day": "2025-03-31" },
    { "name": "2025/26", "first_day": "2025-04-01", "last_day": "2026-03-31" }
  ],
  "milestone_months": [6, 12],
  "gaps": { "max_nights": 7, "by_reason": { "hospital": 60, "moved": 7, "eviction": 0 } },
  "lost_after_days": 90
}
