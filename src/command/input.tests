// Files that are refused.
import server/scenarios { run_command }
import ../main { expect_refusal, refused, with_tool }

test "layers with a gap or an overlap are refused" with scenarios {
  with_tool(() => {
    gap = "no layer covers the soil just below"
    expect_refusal(`"top_m": -5,`, `"top_m": -5.001,`, "pile A1: {gap} -5.000 m")
    expect_refusal(`"top_m": -1,`, `"top_m": -1.5,`, "pile D1: {gap} -1.200 m")
    expect_refusal(`"bottom_m": -15`, `"bottom_m": -12.9`, "pile A1: {gap} -12.900 m")
    expect_refusal(
      `"top_m": -12,`,
      `"top_m": -11.5,`,
      "pile A1: layers overlap just below -11.500 m: clay, sand",
    )
  })
}

test "a wall that makes no sense is refused" with scenarios {
  with_tool(() => {
    expect_refusal(`"A2"`, `"A1"`, "two piles are named A1")
    expect_refusal(`"traffic"`, `"permanent"`, "there is no traffic load to raise")
    expect_refusal(`60, "toward_canal_kn": 9`, "0", "there is no traffic load to raise")
    expect_refusal(": 140", ": 0.14", `"piles[0].diameter_mm": must be from 10 to 5,000`)
    expect_refusal("-2.4", "-13", `"piles[0]": tip_m must be below head_m and ground_m`)
    expect_refusal(": -15", ": -12", `"layers[2]": bottom_m must be below top_m`)
    expect_refusal(
      "-2.4",
      "-2.4001",
      `"piles[0].ground_m": must have at most 3 digits after the point`,
    )
    expect_refusal(
      "slant_degrees",
      "slant",
      `"piles[0]": line 28: the name at column 97 isn't allowed here. Did you mean slant_degrees?`,
    )
  })
}

test "a missing file is refused, and there is help" with scenarios {
  with_tool(() => {
    expect run_command("x") == refused(`"x": no such file or folder`)
    expect run_command("--help").stdout.contains("usage")
  })
}
