// The answers for a log of readings, like those that slow/speed.sh times.

import units { Measured, as_declared, convert, count, unit, us_customary }

data Free<N> { bore: N }
Free<N: Measured> is Measured { bore as unit(:length, "mm") }

data Ranged<N> { bore: N }
Ranged<N: Measured> is Measured { bore as unit(:length, "mm").between(0.0, 5000.0) }

test "a log of F64s is rounded, with or without a range" {
  free = List.filled_by(4000, i => Free { bore: F64(i) + 0.5 })
  expect convert(free, as_declared, us_customary, places: 3)[777].bore == 2.551
  ranged = List.filled_by(4000, i => Ranged { bore: F64(i) + 0.5 })
  expect convert(ranged, as_declared, us_customary, places: 3)[777].bore == 2.551
}

test "a log of F32s is rounded" {
  log = List.filled_by(4000, i => Ranged { bore: F32(i) + 0.5 })
  expect convert(log, as_declared, us_customary, places: 3)[777].bore == 2.551
}

test "a log of integers is rounded" {
  log = List.filled_by(4000, i => Ranged<Int> { bore: i })
  expect convert(log, as_declared, us_customary, places: 0)[777].bore == 3
}

data Reading { bore: F64, wear: F64?, heat: F64, passes: Int }

Reading is Measured {
  bore as unit(:length, "mm").between(0.0, 5000.0)
  wear as unit(:length, "mm")
  heat as unit(:temperature, "degC")
  passes as count
}

test "a log of several measurements converts with or without places" {
  log = List.filled_by(4000, i => {
    Reading { bore: F64(i) + 0.5, wear: 0.25, heat: F64(i % 90), passes: i }
  })

  expect convert(log, as_declared, us_customary, places: 3)[777]
    == Reading { bore: 2.551, wear: 0.001, heat: 134.6, passes: 777 }
  expect convert(log, as_declared, us_customary)[777]
    == Reading { bore: 2.5508530183727034, wear: 0.0008202099737532808, heat: 134.6, passes: 777 }
}
