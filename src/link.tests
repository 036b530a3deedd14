fn busy_link(seed: Int) -> Link<Int> {
  var link = new<Int>(random.new(seed), 5us, 3us)
  for micros in 0..4 { link.send(micros * 1us, micros) }
  link
}

test "messages arrive in order, within the latency and the jitter" (seed: Int) {
  var link = busy_link(seed), arrived = List<Int>()
  for micros in 0..20 {
    while link.receive(micros * 1us) is some(sent) {
      expect 5 <= micros - sent <= 8
      arrived.push(sent)
    }
  }

  expect arrived == [0, 1, 2, 3]
}

test "a cut loses the latest messages, from none of them to all" {
  var survivor_counts = Set<Int>()
  for seed in 0..100 {
    var link = busy_link(seed), rng = random.stream(seed, 1), survivors = 0
    first_lost = link.cut(edit rng)
    while link.receive(1s) is some(sent) {
      expect sent == survivors
      survivors += 1
    }

    expect (first_lost?.message else 4) == survivors
    survivor_counts.add(survivors)
  }

  expect survivor_counts.size == 5
}
