// The light that falls on the land. The birds aren't lit by it, so a tint always means the same.
import math { tau }
import shading { Rgb, Vec2, direction, rgb, sin, smoothstep }

const day_seconds: F32 = 420

// `toward_sun` has a length of 1. At night, `sun` and `toward_sun` describe the moon.
pub data Daylight { time: F32, sun: Rgb, shade: Rgb, toward_sun: Vec2, shadow_length: F32 }

pub fn Daylight.new(time: F32) -> Daylight {
  hour = time / day_seconds * F32(tau) + 0.1

  // The days are longer than the nights.
  height = sin(hour) * 0.7 + 0.3
  (day, night) = (smoothstep(0.1, 0.7, height), smoothstep(0.02, -0.28, height))
  Daylight {
    time,
    sun: rgb(1.3, 0.72, 0.42).mix(rgb(1.05, 0.98, 0.82), day).mix(rgb(0.1, 0.2, 0.42), night),
    shade: rgb(0.3, 0.26, 0.5).mix(rgb(0.3, 0.4, 0.52), day).mix(rgb(0.07, 0.11, 0.26), night),
    toward_sun: direction(-0.7 - hour),
    shadow_length: 1.6 - height.abs(),
  }
}

// The light on a surface that gets this share of the sun.
pub fn Daylight.light(self, exposure: F32) -> Rgb { @shade + @sun * exposure }

test "night is darker than noon, but isn't black" {
  (noon, night) = (Daylight(100).light(1), Daylight(310).light(1))
  expect 0.2 < night.g < noon.g / 3 and night.b > night.r
}
