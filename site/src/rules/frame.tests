import ./calendar { day_of }

fn years(first: Int, last: Int) -> Frame {
  Frame { from: F64(day_of(first, 1, 1)), to: F64(day_of(last, 1, 1)) }
}

test "a band is cut off at the frame's edges" {
  frame = years(1900, 2000)
  expect frame.band(Span { first: day_of(1850, 1, 1), last: day_of(1924, 12, 31) })
    == Band { left: 0.0, width: 25.0 }
  expect frame.band(Span { first: day_of(1950, 1, 1), last: day_of(2024, 1, 1) })
    == Band { left: 50.0, width: 50.0 }
  expect frame.band(Span.on(day_of(1899, 12, 31))) is none
}

test "ticks fall on round years, and on months when there's room" {
  expect years(1893, 1912).ticks().map(it => it.label).join(" ")
    == "1894 1896 1898 1900 1902 1904 1906 1908 1910 1912"
  expect years(1911, 1913).ticks().map(it => it.label).join(" ")
    == "1911 Apr Jul Oct 1912 Apr Jul Oct 1913"
}
