import ./model { random_tale }

test "the days that the page picks come in order, each within its shared years" {
  set_time_limit(120s)
  for seed in 0..3000 {
    puzzle = random_tale(u64(seed)).puzzle(:hopeful)
    chain = find_chain(puzzle) else continue
    days = likely_days(chain, puzzle.news.when)
    expect days == days.sorted() and puzzle.news.when.has(days[0])
    for at, link in chain.links {
      expect (seed, link.years().has(days[at + 1])) == (seed, true)
    }
  }
}
