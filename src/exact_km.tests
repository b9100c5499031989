// Writes a distance in km for a test's file, without the rounding of `units.km_text`.
pub fn of_mm(mm: Int) -> Text { "{mm / 1_000_000}.{(mm % 1_000_000).zero_pad(6)}" }

pub fn of_microns(microns: Int) -> Text { of_mm(microns / 1000) + (microns % 1000).zero_pad(3) }

expect of_mm(2_000_050) == "2.000050"
expect of_microns(160_934_004) == "0.160934004"
