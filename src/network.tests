test "a crash loses the primary's latest outputs, from none of them to all" {
  var survivor_counts = Set<Int>()
  for seed in 0..50 {
    var network = Network(Settings {}, random.new(seed)), survivors = 0
    for number in 1..=3 {
      network.primary.outputs.send(0s, Output { number, task: 0, value: 7 })
    }

    var rng = random.stream(seed, 1)
    network.cut_off_primary(edit rng)
    while network.primary.outputs.receive(1s) is not none { survivors += 1 }
    survivor_counts.add(survivors)
  }

  expect survivor_counts.keys().sorted() == [0, 1, 2, 3]
}
