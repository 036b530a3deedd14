import ./assembler
import ./inputs

const race: Str = embed "../examples/race.asm"
const bank: Str = embed "../examples/bank.asm"
const bank_requests: Str = embed "../examples/bank.in"

fn Simulation.values(self) -> List<Int> { @receiver.accepted.map(output => output.value) }

test "a race comes out differently for each seed, and the same on both machines" {
  var outcomes = Set<List<Int>>()
  for seed in 1..=3 {
    world = run(assembler.assemble(race), [], Settings { seed }, none)
    expect world.standby.role is :following and world.repeats == 0
    expect world.primary.kernel.tasks == world.standby.kernel.tasks
    expect world.primary.kernel.memory.words == world.standby.kernel.memory.words
    expect world.audit.matched == world.primary.kernel.position
    outcomes.add(world.values())
  }

  expect outcomes.size == 3
}

test "whenever the primary crashes, the bank's replies are those of one plain ledger" {
  requests = inputs.parse(bank_requests)
  step = each(0..40)
  world = run(assembler.assemble(bank), requests, Settings { seed: step }, step * 37us)

  var balances = [1000; 10], answered = List<Int>()
  for reply in world.values() {
    request = if reply == 10_000 { 0 } else { reply.abs() }
    answered.push(request)
    (payer, payee, amount) = (request / 100_000, request / 10_000 % 10, request % 10_000)
    expect (reply > 0) == (balances[payer] >= amount)
    if reply > 0 {
      balances[payer] -= amount
      balances[payee] += amount
    }
  }

  expect world.has_crashed
  expect answered.sorted() == requests.map(request => request.value).sorted()
  expect world.standby.kernel.memory.words[10..20] == balances[..]
}
