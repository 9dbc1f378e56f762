# Prints a wall of 48 piles in 300 thin layers, as a cone penetration test might give them.
BEGIN {
  print "{\"name\": \"large\", \"max_movement_mm\": 50, \"timber\": {\"modulus_mpa\": 7000,"
  print "\"bending_mpa\": 16, \"compression_mpa\": 11, \"tension_mpa\": 8, \"shear_mpa\": 2},"
  curve = "{\"stiffness_kn_m3\": %d, \"limit_kpa\": %d}"
  print "\"layers\": ["
  for (i = 0; i < 300; i++) {
    printf "%s{\"name\": \"L%d\", \"top_m\": %.2f, \"bottom_m\": %.2f, ", i ? "," : "", i, -i / 20, -(i + 1) / 20
    printf "\"lateral\": " curve ", \"shaft\": " curve ", ", 3000 + 50 * i, 100 + i, 8000, 10 + i / 10
    printf "\"tip\": " curve "}\n", 1000000, 6000
  }
  print "], \"piles\": ["
  for (i = 0; i < 48; i++) {
    printf "%s{\"name\": \"P%d\", \"x_m\": %d, \"head_m\": -1, \"ground_m\": %.1f, ", i ? "," : "", i, -(i % 4), -2.5 + i % 4 * 0.4
    printf "\"tip_m\": -13, \"diameter_mm\": %d}\n", 140 + i * 37 % 80
  }
  print "], \"loads\": ["
  print "{\"name\": \"wall\", \"kind\": \"permanent\", \"x_m\": -1.5, \"level_m\": 0, \"down_kn\": 1100, \"toward_canal_kn\": 50},"
  print "{\"name\": \"trucks\", \"kind\": \"traffic\", \"x_m\": -2, \"level_m\": 0, \"down_kn\": 360, \"toward_canal_kn\": 30}]}"
}
