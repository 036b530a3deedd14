// What a log means, for claims. A machine's history is the kernel that its log starts from, at boot
// or at the latest copy, and a record of each event since. It's never stored, and none of this
// module is built.
part proofs/history

import ./event_log { Record }
import ./inputs { Input }
import ./kernel { Checkpoint, Kernel, Output, stretches_join }

// What happened from boot or from one copy, up to the next.
spec data Stretch { boot: Kernel, records: List<Record> }

pub spec data History { boot: Kernel, records: List<Record> = [], past: List<Stretch> = [] }

// The kernel just after the last record, or none if no kernel could have written them.
spec fn replay(boot: Kernel, records: [Record]) -> Kernel? {
  if records.is_empty() { boot } else { (try replay_last(boot, records)).0 }
}

spec fn replay_last(boot: Kernel, records: [Record]) -> (Kernel, Checkpoint)? {
  last = try records.last()
  earlier = records[..records.size - 1]
  before = if earlier.is_empty() { boot } else { (try replay_last(boot, earlier)).0 }
  (try before.after(last.instructions)).applied(last.event)
}

spec fn outputs_of(boot: Kernel, records: [Record]) -> [Output] {
  if records.is_empty() { return [] }
  earlier = outputs_of(boot, records[..records.size - 1])
  if replay_last(boot, records) is some((_, checkpoint)) and checkpoint.output is some(output) {
    earlier + [output]
  } else {
    earlier
  }
}

spec fn inputs_of(records: [Record]) -> [Int] {
  last = records.last() else return []
  earlier = inputs_of(records[..records.size - 1])
  if last.event is :input(value) { earlier + [value] } else { earlier }
}

spec fn outputs_in(past: [Stretch]) -> [Output] {
  last = past.last() else return []
  outputs_in(past[..past.size - 1]) + outputs_of(last.boot, last.records)
}

spec fn inputs_in(past: [Stretch]) -> [Int] {
  last = past.last() else return []
  inputs_in(past[..past.size - 1]) + inputs_of(last.records)
}

// What any kernel would send, if it replayed all of this.
pub spec fn History.outputs(self) -> [Output] { outputs_in(@past) + outputs_of(@boot, @records) }

// Whether they would send just this output, under its number.
pub spec fn History.causes(self, output: Output) -> Bool {
  @outputs().get(output.number - 1) == output
}

// The words that were delivered to the kernel.
pub spec fn History.inputs(self) -> [Int] { inputs_in(@past) + inputs_of(@records) }

// Whether those are the first so many of the clients' inputs, once each and in order.
pub spec fn History.follows(self, requests: [Input]) -> Bool {
  @inputs().size <= requests.size
    and every index, value in @inputs() { value == requests[index].value }
}

// The instruction count of the last record, and its log position.
pub spec fn History.end(self) -> Int {
  @boot.instructions + @records.sum(record => record.instructions)
}

pub spec fn History.position(self) -> Int { @boot.position + @records.size }

pub spec fn History.then(self, checkpoint: Checkpoint) -> History {
  instructions = Size.of(checkpoint.instructions - @end()) else 0
  History { ..self, records: @records + [Record { instructions, event: checkpoint.event }] }
}

pub spec fn History.up_to(self, position: Size) -> History {
  History { ..self, records: @records[..min(max(position - @boot.position, 0), @records.size)] }
}

pub spec fn History.is_start_of(self, longer: History) -> Bool {
  identical(@boot, longer.boot)
    and identical(@past, longer.past)
    and @records.is_prefix_of(longer.records)
}

// Whether the kernel is what replaying this gives, run on to the same instruction count.
pub spec fn History.explains(self, kernel: Kernel) -> Bool {
  replay(@boot, @records) is some(logged)
    and logged.instructions == @end()
    and @end() <= kernel.instructions
    and identical(logged.after(kernel.instructions - @end()), kernel)
    and kernel.position == @position()
    and kernel.inputs == @inputs().size
    and kernel.outputs == @outputs().size
}

// The same history, with a new log that starts from a copy of the kernel that it has led to.
pub spec fn History.copied(self, kernel: Kernel) -> History {
  History { boot: kernel, past: @past + [Stretch { boot: @boot, records: @records }] }
}

// Whether the history starts with this kernel, and each copy was just what it had led to.
pub spec fn History.began_with(self, first: Kernel) -> Bool {
  is_chain_of_copies(first, @past, @boot)
}

spec fn is_chain_of_copies(first: Kernel, past: [Stretch], kernel: Kernel) -> Bool {
  last = past.last() else return identical(first, kernel)
  earlier = past[..past.size - 1]
  History { boot: last.boot, records: last.records, past: earlier }.explains(kernel)
    and is_chain_of_copies(first, earlier, last.boot)
}

// Two kernels that had the same events at the same counts are the same in every part.
pub proof fn same_history_same_kernel(history: History, first: Kernel, second: Kernel) {
  require history.explains(first), history.explains(second)
  require first.instructions == second.instructions

  claim identical(first, second)
}
