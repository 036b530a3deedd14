// The log that the primary sends. It has only what the standby can't work out for itself. Each
// record is:
//
//   1 byte   the kind of event in the high four bits, and for a task switch, the task in the low four
//   LEB128   how many instructions ran since the record before
//   LEB128   for an input or a clock reading only, its value, which for an input is signed
must not panic

part proofs/event_log

import leb128
import ./bytecode { TaskId }

// A clock reading, or the difference between two. A run can last 2^56 microseconds, and this leaves
// room for what the clock showed at boot.
pub type Micros = Int where 0 <= it <= 1 << 57

pub type Event =
  | dispatch(TaskId)  // The idle processor was given to this task.
  | preempt(TaskId)   // A timer interrupt took the processor from its task, for this one.
  | input(Int)        // A device interrupt delivered this word.
  | clock(Micros)     // A task read the clock, this many microseconds after the last reading.
  | output            // A task sent a word. The standby works out which.
  | progress          // Nothing happened, so the standby may run this far.
  | shutdown

pub data Record { instructions: Size, event: Event }

const dispatch_tag = 0x00
const preempt_tag = 0x10
const input_tag = 0x20
const clock_tag = 0x30
const output_tag = 0x40
const progress_tag = 0x50
const shutdown_tag = 0x60

fn Event.tag(self) -> u8 {
  match self {
    :dispatch(task) => u8(dispatch_tag + task)
    :preempt(task) => u8(preempt_tag + task)
    :input(_) => input_tag
    :clock(_) => clock_tag
    :output => output_tag
    :progress => progress_tag
    :shutdown => shutdown_tag
  }
}

pub fn write(edit log: List<u8>, record: Record) {
  claim log == old log + encoding(record)

  log.push(record.event.tag())
  leb128.put(edit log, u64(record.instructions))
  if record.event is :input(value) { leb128.put_signed(edit log, value) }
  if record.event is :clock(elapsed) { leb128.put(edit log, u64(elapsed)) }
}

// Returns the first record and the bytes after it, or none if the log doesn't start with a whole
// one.
pub fn read(log: [u8]) -> (Record, [u8])? {
  claim never panics
  claim terminates
  claim if result is some((_, rest)) { rest.size < log.size }

  tag = try log.first()
  (instructions, after_count) = try read_size(log[1..])
  (event, rest) = try read_event(tag, after_count)
  (Record { instructions, event }, rest)
}

fn read_event(tag: u8, bytes: [u8]) -> (Event, [u8])? {
  if tag < preempt_tag { return (:dispatch(tag - dispatch_tag), bytes) }
  if tag < input_tag { return (:preempt(tag - preempt_tag), bytes) }
  match tag {
    event_log.input_tag => {
      var end = 0
      value = try leb128.read_signed(bytes, edit end)
      (:input(value), bytes[end..])
    }
    event_log.clock_tag => {
      var end = 0
      elapsed = try leb128.read(bytes, edit end)
      (:clock(try Micros.of(elapsed)), bytes[end..])
    }
    event_log.output_tag => (:output, bytes)
    event_log.progress_tag => (:progress, bytes)
    event_log.shutdown_tag => (:shutdown, bytes)
    else => none
  }
}

fn read_size(bytes: [u8]) -> (Size, [u8])? {
  var end = 0
  number = try leb128.read(bytes, edit end)
  (try Size.of(number), bytes[end..])
}

spec fn payload(event: Event) -> [u8] {
  match event {
    :input(value) => leb128.signed_encoding(value)
    :clock(elapsed) => leb128.encoding(elapsed)
    else => []
  }
}

spec fn encoding(record: Record) -> [u8] {
  [record.event.tag()] + leb128.encoding(record.instructions) + payload(record.event)
}

pub spec fn encodings(records: [Record]) -> [u8] { records.flat_map(record => encoding(record)) }

// The records that come of reading until no whole one is left.
pub spec fn records_in(log: [u8]) -> [Record] {
  decreases log.size

  (record, rest) = read(log) else return []
  [record] + records_in(rest)
}

// The standby reads just the record that the primary wrote, whatever follows it.
pub proof fn reads_back(log: [u8], record: Record, later: [u8]) {
  require log == encoding(record) + later

  claim read(log) is some((found, rest)) and found == record and rest == later

  leb128.reads_back(log[1..], u64(record.instructions))
  after_count = log[1 + leb128.encoding(record.instructions).size..]

  // The value, if there is one, reads back in the same way as the count.
  if record.event is :input(value) { leb128.signed_reads_back(after_count, value) }
  if record.event is :clock(elapsed) { leb128.reads_back(after_count, u64(elapsed)) }
}
