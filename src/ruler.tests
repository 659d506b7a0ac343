fn labels(low: F64, high: F64, least_step: F64) -> Text {
  ticks(low, high, least_step).map(tick => tick.label).join(" ")
}

expect labels(-1.5, 1.5, 0.6) == "-1m 0m 1m"
expect labels(-0.7, 1.0, 0.3) == "-0.5m 0m 0.5m 1m"
expect labels(0.1, 0.3, 0.1) == "0.1m 0.2m 0.3m"
expect labels(-1000.0, 1000.0, 900.0) == "-1000m 0m 1000m"
expect labels(999.999, 1000.0, 0.0004) == "999.999m 999.9995m 1000m"
expect labels(0.1, 0.2, 5.0) == ""

test "long labels spread the ticks out, so that they don't overlap" {
  resolution = each(100..300)
  plane = Plane { left: -999.999, right: -999.997, bottom: 0.0, top: 0.002 }
  font = Font { dot: 1 }
  across = Rulers(plane, resolution, font).across
  expect not across.is_empty()
  for i in 1..across.size {
    pixels_apart = (across[i].meters - across[i - 1].meters) / 0.002 * F64(resolution)
    widths = font.width(across[i - 1].label) + font.width(across[i].label)
    expect F64(widths) / 2.0 < pixels_apart
  }
}
