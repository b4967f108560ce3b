// What several modules' tests share: ways to run a sheet, and to read its page. The page is read
// with none of the code that wrote it.
import ./calculation { Budget }
import ./report
import ./sheet { Coverage }

pub fn budget_of(lines: [Text]) -> Budget { Budget(sheet.parse(lines.join("\n"))) }

pub fn complaint(lines: [Text]) -> Text {
  _ = budget_of(lines) catch mistake { return mistake.message }
  "none"
}

// `chosen` is a coverage factor, as -k gives it.
pub fn report_on(lines: [Text], chosen: Coverage? = none) -> Text {
  parsed = sheet.parse(lines.join("\n"))
  report.render(parsed, Budget(parsed, chosen))
}

// Returns the cells of the line that begins with a label.
pub fn cells(page: Str, label: Str) -> List<Text> {
  line = page.lines().first_where(line => line.starts_with(label)) else panic("no line has {label}")
  line.split_text("  ").filter(cell => not cell.is_blank()).map(cell => "{cell.trim()}")
}

pub fn number_in(cell: Str) -> F64 {
  cell.cut(' ').0.to_float() else panic("{cell} isn't an amount")
}

// Returns the powers of ten of an amount's first and last digits that aren't 0, from its text.
pub fn places_in(cell: Str) -> (Int, Int) {
  (mantissa, power) = cell.cut(' ').0.trim_prefix("-").cut('e')
  (whole, fraction) = mantissa.cut('.')
  digits = "{whole}{fraction else ""}"
  top = whole.size - 1 + ((power else "0").to_int() else panic("{cell} has no exponent"))
  first = digits.bytes.find_where(digit => digit != '0') else panic("{cell} is 0")
  last = digits.bytes.find_last_where(digit => digit != '0') else panic("{cell} is 0")
  (top - first, top - last)
}

// Returns an amount's sign and digits, and the power of ten of the first once its point is moved.
pub fn figure_in(cell: Str, shift: Int = 0) -> (Text, Int) {
  number = cell.cut(' ').0
  if number_in(number) == 0.0 { return ("0", 0) }
  digits = number.cut('e').0.replace(".", "").trim_prefix("-").trim_chars("0")
  ("{if number.starts_with("-") { "-" } else { "" }}{digits}", places_in(cell).0 + shift)
}
