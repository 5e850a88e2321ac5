fn job(type_id: Str, since: Year, until: Year? = none) -> Job { Job { type_id, since, until } }

test "jobs may share a year, overlap, leave a gap or come round again" {
  expect is_career([job("nurse", 2010, until: 2010), job("analyst", 2010)])
  expect is_career([job("nurse", 2010), job("analyst", 2012, until: 2014)])
  expect is_career([job("nurse", 2000, until: 2003), job("chef", 2010), job("nurse", 2012)])
}

test "a career can't run backward, or have one type twice in a row" {
  expect not is_career([job("nurse", 2000), job("chef", 2012), job("analyst", 2011)])
  expect not is_career([job("nurse", 2010, until: 2009), job("analyst", 2012)])
  expect not is_career([job("chef", 2000), job("nurse", 2010), job("nurse", 2012)])
}

test "a career has 2 to 20 jobs" {
  size = each(0, 1, 2, 20, 21)
  expect is_career(List.filled_by(size, i => job("{i}", 2000))) == (size is 2 | 20)
}
