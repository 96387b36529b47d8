// A workshop's records and its systems, which several files of tests share.

import units { Factor, Measured, count, unit, us_customary }

pub data Hole { bore: F64, wear: F64? }

Hole is Measured {
  bore as unit(:length, "mm").between(25.4, 50.8).role("bore")
  wear as unit(:length, "mm").role("fine")
}

pub data Shaft { name: Text, length: F64, holes: List<Hole>, twist: F64, passes: Int }

Shaft is Measured {
  length as unit(:length, "m")
  twist as unit(:angle, "deg").role("fine")
  passes as count.at_most(12.0)
}

pub table with_thou(name: Str) -> Factor? {
  "thou" => Factor { dimension: :length, times: 254.0, over: 1e7 }
  else   => none
}

pub const inch_bores = us_customary.using_role(:length, "bore", "in")
pub const shop = inch_bores.using_role(:length, "fine", "thou")

// A shaft with two holes, of which only the first is worn.
pub fn shaft(length: F64, bores: (F64, F64), wear: F64) -> Shaft {
  holes: List<Hole> = [Hole { bore: bores.0, wear }, Hole { bore: bores.1, wear: none }]
  Shaft { name: "A", length, holes, twist: 2.0, passes: 3 }
}

pub const shaft_a = shaft(3.048, (38.1, 25.4), 0.0508)

// A lookup that goes through this port has its calls recorded.
pub port Registry {
  find(name: Str) readonly -> Factor?
}

pub data ShopRegistry {}

pub ShopRegistry is Registry {
  fn find(self, name: Str) -> Factor? { with_thou(name) }
}
