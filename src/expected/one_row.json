{
  "wall": "one row",
  "bed_m": 0.000,
  "allowable": false,
  "vehicles": [
    "parked truck"
  ],
  "spot_m": null,
  "unchecked_joints": [],
  "max_movement_mm": 50,
  "center": {
    "x_m": 0,
    "level_m": -1
  },
  "given": null,
  "highest_allowable": null,
  "limit": {
    "load": {
      "permanent": 0.001,
      "traffic": 0
    },
    "cause": {
      "kind": "no_balance"
    }
  },
  "failures": [],
  "no_balance_at": {
    "permanent": 0.001,
    "traffic": 0
  },
  "losses": null,
  "parking": null
}
