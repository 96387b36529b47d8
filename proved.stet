// This file is only here for its proofs, and the package's users can't import it. Generic code is
// proved for the types that it's given, so this gives it a record with each kind of member.

import ./units { Factor, Failure, Measured, System, count, unit }

pub data Probe { label: Text, is_live: Bool, depth: F64?, readings: List<F64?> }

Probe is Measured {
  depth as unit(:length, "mm").between(0.0, 900.0)
  readings as unit(:temperature, "degC")
}

pub type Cover = open | lid(maker: Text, width: Positive)
pub type Positive = F64 where it > 0.0

Cover is Measured { lid as unit(:length, "in") }

pub data Site {
  name: Text,
  visits: Int,
  masses: [F32; 2],
  gauge: (Text, F64),
  cover: Cover,
  spare: Probe?,
  probes: List<Probe>,
}

Site is Measured {
  visits as count
  masses as unit(:mass, "g")
  gauge as unit(:pressure, "kPa")
}

// These spell out by hand what has to stay the same, and share nothing with the walk.
spec fn are_alike(a: Probe, b: Probe) -> Bool {
  a.label == b.label
    and a.is_live == b.is_live
    and (a.depth is none) == (b.depth is none)
    and a.readings.size == b.readings.size
    and every i in 0..a.readings.size { (a.readings[i] is none) == (b.readings[i] is none) }
}

spec fn maker_of(cover: Cover) -> Text? {
  if cover is :lid(maker, _) { maker } else { none }
}

pub fn convert_site(site: Site, from: System, to: System, factors: Map<Text, Factor>) -> Site
    fails Failure {
  claim if succeeds { result.name == site.name and result.gauge.0 == site.gauge.0 }
  claim if succeeds { result.visits == site.visits }
  claim if succeeds and identical(from, to) { identical(result, site) }
  claim if succeeds { maker_of(result.cover) == maker_of(site.cover) }
  claim if succeeds { (result.spare is none) == (site.spare is none) }
  claim if succeeds and site.spare is some(before) and result.spare is some(after) {
    are_alike(before, after)
  }

  claim if succeeds {
    result.probes.size == site.probes.size
      and every i in 0..site.probes.size { are_alike(site.probes[i], result.probes[i]) }
  }

  units.convert(site, from, to, name => factors.get(name))
}

pub type Hundredths = Decimal(2)

// This has each kind of number, so that the claims in src/numbers.stet are proved for them all.
pub data Widths {
  floats: (F32, F64),
  signed: (i8, i16, i32, Int, i128),
  unsigned: (u8, u16, u32, u64),
  decimal: Hundredths,
}

Widths is Measured {
  floats as unit(:length, "ft")
  signed as unit(:length, "ft")
  unsigned as unit(:length, "ft")
  decimal as unit(:length, "ft")
}

pub fn convert_widths(widths: Widths, from: System, to: System) -> Widths fails Failure {
  claim if succeeds and identical(from, to) { identical(result, widths) }

  units.convert(widths, from, to)
}

pub data Draft { title: Text, width: F64, height: F64?, copies: List<Int>, probe: Probe }

Draft is Measured { width as unit(:length, "m") }

pub fn convert_draft(draft: Draft, from: System, to: System) -> Draft fails Failure {
  claim fails :missing_units(["height", "copies[]"])

  units.convert(draft, from, to)
}
