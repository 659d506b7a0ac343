fn labels(low: F64, high: F64, least_step: F64) -> Text {
  ticks(low, high, least_step).map(tick => tick.label).join(" ")
}

expect labels(-1.5, 1.5, 0.6) == "-1m 0m 1m"
expect labels(-0.7, 1.0, 0.3) == "-0.5m 0m 0.5m 1m"
expect labels(0.1, 0.3, 0.1) == "0.1m 0.2m 0.3m"
expect labels(-1000.0, 1000.0, 900.0) == "-1000m 0m 1000m"
expect labels(999.999, 1000.0, 0.0004) == "999.999m 999.9995m 1000m"
expect labels(0.1, 0.2, 5.0) == ""
