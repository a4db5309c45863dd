test "every tiny table gives the entries of the plain one" {
  for size in 3..max_size by 2 {
    [power] = primes.factor(size) else continue
    tiny = Tiny(power)
    expect tiny.bytes() <= 4 * size
    products.each_entry(power, size, (window, entry) => {
      expect tiny.antilogarithm(tiny.entries[window], 0) == entry
      expect tiny.antilogarithm(0, tiny.entries[window]) * entry % u64(size) == 1
    })
  }
}
