import vectors { vec2, vec3 }

fn along(x: F64) -> Point { x.coordinates() }

test "numbers and vectors are padded with zeros, and say how they're rounded" {
  expect F32(2).coordinates() == vec4(2.0, 0.0, 0.0, 0.0)
  expect vec2(1.0, 2.0).coordinates() == vec4(1.0, 2.0, 0.0, 0.0)
  expect vec3<F32>(1.0, 2.0, 3.0).coordinates() == vec4(1.0, 2.0, 3.0, 0.0)
  expect vec4(1.0, 2.0, 3.0, 4.0).coordinates() == vec4(1.0, 2.0, 3.0, 4.0)
  expect F32.is_f32 and Vec2<F32>.is_f32 and Vec3<F32>.is_f32 and Vec4<F32>.is_f32
  expect not (F64.is_f32 or Vec2<F64>.is_f32 or Vec3<F64>.is_f32 or Vec4<F64>.is_f32)
}

test "the largest and smallest floats are measured like any others" {
  unit = each(1.0, 1.0.ldexp(1023), 1.0.ldexp(-1070))
  gauge = Gauge { parts: [along(-unit)], is_f32: false, tolerance: unit / 4.0 }
  expect gauge.seen_from(0, along(unit)) == along(8.0)
}

test "F32s near a million are rounded to a sixteenth" {
  gauge = Gauge { parts: [], is_f32: true, tolerance: 1.0 }
  expect gauge.narrowed(along(1_000_000.05)) == along(1_000_000.0625)
  expect 0.0625 <= gauge.spacing_at(along(-1_000_000.0)) <= 0.125
}
