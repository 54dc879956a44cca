fn reads_as(typed: Str) -> Text {
  read_calls(typed).map(calls => calls_text(calls)) else "refused"
}

test reads_as {
  "3"                        => "3"
  " +007.50 "                => "7.5"
  "100"                      => "100"
  ".07"                      => "0.07"
  "0.333333"                 => "0.34"
  "0.0000000000000000000001" => "0.01"
  "2.5000000000000000000000" => "2.5"
  "9998.991"                 => "9999"
  "-0"                       => "0"
  "9999.001"                 => "refused"
  "92233720368547758.071"    => "refused"
  "-0.001"                   => "refused"
  "1e2"                      => "refused"
  "1.5e2"                    => "refused"
  "1,000"                    => "refused"
  "1.2.3"                    => "refused"
  "."                        => "refused"
  "many"                     => "refused"
}

type Millionths = Int where 0 <= it <= 9_999_000_000

test "calls are read as the least hundredth that isn't below them" (count: Millionths) {
  calls = read_calls("{count / 1_000_000}.{(count % 1_000_000).zero_pad(6)}")
  expect calls?.units == count.ceil_div(10_000)
}

test "what's shown reads back as it was" (calls: Calls, total: DayCalls) {
  expect read_calls(calls_text(calls)) == calls
  expect read_total(calls_text(total)) == total
}

fn total_reads_as(typed: Str) -> Text {
  calls_text(read_total(typed)) catch e {
    if e is :could_be_thousands { "could be thousands" } else { "refused" }
  }
}

test total_reads_as {
  "12,000"     => "12000"
  "1,200.505"  => "1200.51"
  "1234.567"   => "1234.57"
  "0.333"      => "0.34"
  ".333"       => "0.34"
  "01.200"     => "1.2"
  "1.2000"     => "1.2"
  "1.200"      => "could be thousands"
  " +999.999 " => "could be thousands"
  "1.200,5"    => "refused"
  "1.200.000"  => "refused"
  "1.2,5"      => "refused"
  "0,5"        => "refused"
  "0,500"      => "refused"
  "-0.5"       => "refused"
  "-1.200"     => "refused"
  "959904.01"  => "refused"
}

// On the sheet, a point always marks decimals.
expect reads_as("1.200") == "1.2"

test calls_label {
  0.5    => "0.5 calls"
  1      => "1 call"
  1200.5 => "1,200.5 calls"
}

type Thousands = Int where 1000 <= it <= 959_904

test "a total is never misread, however its thousands are marked" (total: Thousands) {
  mark = each("", ",", ".", " ", "'")
  typed = "{each("", " ", "+")}{total.with_commas().replace(",", mark)}"
  expect ["{total}", "refused", "could be thousands"].has(total_reads_as(typed))
}
