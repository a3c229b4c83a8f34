part of ibis

// The wake's edges move by less than 10 cm when its lengths are rounded.
proof fn sums_are_close(centimeters: Int, hundredths: Int, meters: F64, drift: F64) {
  require centimeters.abs() <= 2_000_000,
    hundredths.abs() <= 15_000,
    meters.abs() <= 20000.0,
    drift.abs() <= 2.0
  require (F64(centimeters) - meters * 100.0).abs() <= 2.3
  require (F64(hundredths) - drift * 10000.0).abs() <= 430.0
  claim if 4900 <= (100 * centimeters + hundredths).abs() <= 16100 {
    0.4 <= (meters + drift).abs() <= 1.7
  }

  claim if 0.6 <= (meters + drift).abs() <= 1.5 {
    5000 <= (100 * centimeters + hundredths).abs() <= 16000
  }

  prove (F64(100 * centimeters + hundredths) - (meters + drift) * 10000.0).abs() <= 700.0
}

// A track's drift to one side changes by about 4 cm at most when its length and slope are rounded.
proof fn products_are_close(centimeters: Int, percent: Int, meters: F64, slope: F64) {
  require 0 <= centimeters <= 300, -50 <= percent <= 50, meters.abs() <= 4.0, slope.abs() <= 0.5
  require (F64(centimeters) - meters * 100.0).abs() <= 2.3,
    (F64(percent) - slope * 100.0).abs() <= 1.01
  claim (F64(centimeters * percent) - meters * slope * 10000.0).abs() <= 430.0
}
