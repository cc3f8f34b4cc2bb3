// What a guide makes of a percent sign. The wide one, which Chinese and Japanese keyboards type,
// puts a guide in percent too, but is never taken off. So it can be in a heading's note, as in
// "Weight (％)", and not in a number.

pub fn has_sign(cell: Str) -> Bool { cell.has('%') or cell.contains("％") }

// This is for telling what kind of cell it is, where a sign can be anywhere.
pub fn without_signs(cell: Str) -> Text { cell.replace("%", "").trim() }

// This is for reading a weight, which can have just one, after its digits.
pub fn without_final_sign(cell: Str) -> Str { (cell.strip_suffix("%") else cell).trim() }

expect has_sign("60%") and has_sign("Weight (％)") and not has_sign("Weight (percent)")
expect without_signs("% weighting") == "weighting" and without_signs("60％") == "60％"
expect without_final_sign("60 %") == "60" and without_final_sign("%60") == "%60"
