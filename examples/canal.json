{
  "name": "An invented canal wall, a slice of 2.2 m",
  "max_movement_mm": 50,
  "timber": {
    "modulus_mpa": 7000, "bending_mpa": 16, "compression_mpa": 11, "tension_mpa": 8, "shear_mpa": 2
  },
  "layers": [
    {
      "name": "peat", "top_m": -1, "bottom_m": -5,
      "lateral": { "stiffness_kn_m3": 5000, "limit_kpa": 130 },
      "shaft": { "stiffness_kn_m3": 1000, "limit_kpa": 0 },
      "tip": { "stiffness_kn_m3": 5000, "limit_kpa": 130 }
    },
    {
      "name": "clay", "top_m": -5, "bottom_m": -12,
      "lateral": { "stiffness_kn_m3": 10000, "limit_kpa": 270 },
      "shaft": { "stiffness_kn_m3": 8000, "limit_kpa": 18 },
      "tip": { "stiffness_kn_m3": 15000, "limit_kpa": 270 }
    },
    {
      "name": "sand", "top_m": -12, "bottom_m": -15,
      "lateral": { "stiffness_kn_m3": 40000, "limit_kpa": 1200 },
      "shaft": { "stiffness_kn_m3": 30000, "limit_kpa": 70 },
      "tip": { "stiffness_kn_m3": 1500000, "limit_kpa": 8000 }
    }
  ],
  "piles": [
    { "name": "A1", "x_m": 0, "head_m": -1, "ground_m": -2.4, "tip_m": -13, "diameter_mm": 140, "slant_degrees": 8 },
    { "name": "A2", "x_m": 0, "head_m": -1, "ground_m": -2.4, "tip_m": -13, "diameter_mm": 165, "slant_degrees": 8 },
    { "name": "B1", "x_m": -0.8, "head_m": -1, "ground_m": -2, "tip_m": -13, "diameter_mm": 155 },
    { "name": "B2", "x_m": -0.8, "head_m": -1, "ground_m": -2, "tip_m": -13, "diameter_mm": 180 },
    { "name": "C1", "x_m": -1.7, "head_m": -1, "ground_m": -1.6, "tip_m": -13, "diameter_mm": 175 },
    { "name": "C2", "x_m": -1.7, "head_m": -1, "ground_m": -1.6, "tip_m": -13, "diameter_mm": 190 },
    { "name": "D1", "x_m": -2.6, "head_m": -1, "ground_m": -1.2, "tip_m": -13, "diameter_mm": 220, "tip_diameter_mm": 150, "sound": true },
    { "name": "D2", "x_m": -2.6, "head_m": -1, "ground_m": -1.2, "tip_m": -13, "diameter_mm": 220, "tip_diameter_mm": 150, "sound": true }
  ],
  "loads": [
    { "name": "masonry", "kind": "permanent", "x_m": -0.2, "level_m": 0, "down_kn": 55 },
    { "name": "fill on the floor", "kind": "permanent", "x_m": -1.7, "level_m": -1, "down_kn": 130 },
    { "name": "earth pressure", "kind": "permanent", "x_m": -2.8, "level_m": -0.3, "toward_canal_kn": 18 },
    { "name": "parked truck", "kind": "traffic", "x_m": -1.8, "level_m": 0, "down_kn": 60, "toward_canal_kn": 9 }
  ]
}
