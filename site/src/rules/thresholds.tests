import ../key/signs { signs_of }

fn core_band(thresholds: Thresholds, celsius: Figure) -> Sign {
  thresholds.band(:core, metric(:temperature, celsius))
}

test "a gauge's bands are its question's signs, in order" {
  for gauge in Gauge.all {
    expect [gauge.lowest_band] + gauge.limits().map(limit => limit.band)
      == signs_of(gauge.question())
  }
}

test "each band begins exactly at its threshold" {
  usual = Thresholds.usual()
  for limit in Limit.all {
    expect usual.band(limit.gauge, usual.at(limit)) == limit.band
    expect Int(usual.band(limit.gauge, usual.at(limit) - 1)) == Int(limit.band) - 1
  }
}

test "a yard's own threshold moves one band, and leaves the rest" {
  own = Thresholds(Map.of([Limit.core_working], limit => (limit, metric(:temperature, 45))))
  expect core_band(Thresholds.usual(), 50) == :core_warm
  expect core_band(own, 50) == :core_working
  expect core_band(own, 70) == :core_too_hot
}

test "thresholds have to rise" {
  own = Map.of([Limit.core_working], limit => (limit, metric(:temperature, 70)))
  expect Thresholds(own) fails OutOfOrder { limit: :core_too_hot, below: :core_working }
}

test "a gauge refuses what it couldn't show" {
  expect Gauge.acidity.read("14", :metric) == metric(:ph, 14)
  expect Gauge.acidity.read("14.1", :metric) is none
  expect Gauge.height.read("-0.1", :imperial) is none
}
