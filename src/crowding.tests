fn choose_among(hosts: [u64], share: Int) -> Int {
  choose_to_close(
    hosts.map(host => Group { host: Address(host), has_friends_to_finish: true }),
    share,
  )
}

expect choose_among([1], 0) == 0
expect choose_among([1, 2, 2], 2) == 0
expect choose_among([1, 2, 2, 2], 2) == 1
expect choose_among([1, 2, 3, 2, 3, 2, 3, 3], 2) == 2
expect choose_among([1, 2, 3, 3, 2], 1) == 1
