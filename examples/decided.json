{
  "first_year": 2030,
  "last_year": 2150,
  "sea_rise_cm_per_year": 0.8,
  "economic_growth_percent": 1.8,
  "discount_rate_percent": 4,
  "flood_damage": 12000,
  "max_flood_probability": 0.001,
  "step_cm": 10,
  "min_years_between_raises": 15,
  "setup_cost": 25,
  "first_open_year": 2033,
  "sections": [
    {
      "name": "Sea wall",
      "height_cm": 720,
      "max_height_cm": 1000,
      "failure_curve": [
        {"height_cm": 700, "probability": 0.0005},
        {"height_cm": 790, "probability": 0.00005}
      ],
      "cost_per_cm": 0.6,
      "fixed_cost": 12,
      "cost_growth_percent_per_cm": 0.2,
      "decided_raises": [{"year": 2034, "raise_cm": 40}]
    },
    {
      "name": "River bend",
      "height_cm": 540,
      "max_height_cm": 800,
      "failure_curve": [
        {"height_cm": 500, "probability": 0.003},
        {"height_cm": 560, "probability": 0.0003},
        {"height_cm": 700, "probability": 0.000004}
      ],
      "cost_per_cm": 0.35,
      "fixed_cost": 6,
      "cost_growth_percent_per_cm": 0.15
    },
    {
      "name": "Old harbor",
      "height_cm": 610,
      "max_height_cm": 750,
      "failure_curve": [
        {"height_cm": 600, "probability": 0.0002},
        {"height_cm": 660, "probability": 0.00002}
      ],
      "cost_per_cm": 0.5,
      "fixed_cost": 20,
      "last_raised_year": 2025
    }
  ]
}
