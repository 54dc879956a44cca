// Numbers of calls, as people read and write them.
import ./erlang { CallCount, Calls }
import ./line { DayCalls }

pub fn calls_text(count: CallCount) -> Text { count.text().without_trailing_zeros() }

// As in "1 call" or "1,200.5 calls".
pub fn calls_label(count: CallCount) -> Text {
  "{calls_text(count).with_commas()} {if count == 1 { "call" } else { "calls" }}"
}

// Decimals past the second are rounded up, so that a few calls never turn into none. It goes by the
// digits, since a float could round them away first.
pub fn read_count(typed: Str) -> CallCount? {
  (whole, after_point) = typed.trim().cut('.')
  decimals = after_point else ""
  if whole.bytes.any(c => c is 'e' | 'E') or not decimals.bytes.all(c => c.is_digit()) {
    return none
  }

  kept = decimals.first_bytes(2)
  count = try CallCount.read("{whole}.{kept}")
  has_more = decimals[kept.size..].bytes.any(digit => digit != '0')
  if whole.starts_with("-") and (count != 0 or has_more) { return none }
  if has_more { count.checked_add(0.01) } else { count }
}

pub fn read_calls(typed: Str) -> Calls? { Calls.of(try read_count(typed)) }

pub type UnreadTotal = not_a_total | could_be_thousands

// In every browser, a point marks decimals and commas only mark thousands, as in 1,200.5.
pub fn read_total(typed: Str) -> DayCalls {
  (written, decimals) = typed.trim().cut('.')
  if decimals is some(digits) and could_be_thousands(written, digits) {
    fail UnreadTotal.could_be_thousands
  }

  whole = without_thousands_commas(written)
  count = read_count(if decimals is some(digits) { "{whole}.{digits}" } else { whole })
  DayCalls.of(count else fail UnreadTotal.not_a_total) else fail UnreadTotal.not_a_total
}

// The commas mark thousands just if writing the number out puts them back where they were. Any
// others, as in 12,5, are left in, so that the total is refused.
fn without_thousands_commas(written: Str) -> Text {
  match written.replace(",", "").to_int() {
    some(number) if number.with_commas() == written => "{number}"
    else => Text(written)
  }
}

// Many people write 1.200 for 1,200.
fn could_be_thousands(before_point: Str, after_point: Str) -> Bool {
  leading = before_point.strip_prefix("+") else before_point
  1 <= leading.size <= 3
    and not leading.starts_with("0")
    and after_point.size == 3
    and "{leading}{after_point}".bytes.all(c => c.is_digit())
}
