test "pages keep their bytes while others come and go" (changes: List<(Bool, u8)>) {
  var pool = Pool(2, 255), held = [no_page; 2], plain = List.filled(2, List<u8>())
  for serial, (is_second, size) in changes {
    at = Int(is_second)
    pool.release(held[at])
    held[at] = pool.new_page()
    plain[at] = List.filled_by(size, index => u8.wrap(serial + index))
    pool.fill(held[at], plain[at])
    for other, page in held {
      expect page == no_page or pool.read(page).starts_with(plain[other])
    }
  }
}

test "a page isn't reused until its last holder lets go" {
  var pool = Pool(2, 1)
  page = pool.new_page()
  pool.hold(page)
  pool.release(page)
  expect pool.new_page() != page
  pool.release(page)
  expect pool.new_page() == page
}
