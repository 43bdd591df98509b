import ./calendar { day_of }

fn years(first: Int, last: Int) -> Frame {
  Frame { from: F64(day_of(first, 1, 1)), to: F64(day_of(last, 1, 1)) }
}

test "a band is cut off at the frame's edges" {
  frame = years(1900, 2000)
  expect frame.band(Span { first: day_of(1850, 1, 1), last: day_of(1924, 12, 31) })
    == Band { left: 0.0, width: 25.0 }
  expect frame.band(Span { first: day_of(1950, 1, 1), last: day_of(2024, 1, 1) })
    == Band { left: 50.0, width: 50.0 }
  expect frame.band(Span.on(day_of(1899, 12, 31))) is none
}

test "ticks fall on round years, and on months when there's room" {
  expect years(1893, 1912).ticks().map(it => it.label).join(" ")
    == "1894 1896 1898 1900 1902 1904 1906 1908 1910 1912"
  expect years(1911, 1913).ticks().map(it => it.label).join(" ")
    == "1911 Apr Jul Oct 1912 Apr Jul Oct 1913"
}

test "a zoom keeps the pointer's day still, until it reaches an edge or a limit" {
  whole = years(1800, 2000)
  expect whole.zoomed(2.0, 0.25, whole) == years(1825, 1925)
  expect years(1800, 1850).zoomed(0.5, 0.5, whole) == years(1800, 1900)
  expect years(1900, 1902).zoomed(100.0, 0.0, whole) == years(1900, 1901)
  expect years(1900, 1902).zoomed(0.0, 0.5, whole) == whole
}

test "no run of zooms and pans loses the family" (moves: List<(u8, u8, i8)>) {
  whole = years(1800, 2000)
  var frame = whole
  for (scale, share, pan) in moves {
    frame = frame.zoomed(F64(scale) / 16.0, F64(share) / 255.0, whole)
      .panned(F64(pan) / 16.0)
      .inside(whole)
    expect frame.from >= whole.from and frame.to <= whole.to + 0.001
    expect frame.width() >= least_width - 0.001
  }
}

expect spread_out([10.0, 50.0, 51.0, 52.0], 5.0, none) == [10.0, 46.0, 51.0, 56.0]
expect spread_out([10.0, 50.0, 51.0, 52.0], 5.0, 1) == [10.0, 50.0, 55.0, 60.0]
expect spread_out([99.0, 100.0], 5.0, none) == [95.0, 100.0]
