part of event_log

// What's been written reads back whole.
pub proof fn all_read_back(log: [u8], records: [Record]) {
  require log == encodings(records)

  claim records_in(log) == records

  if records.first() is some(first) {
    reads_back(log, first, encodings(records[1..]))
    all_read_back(log[encoding(first).size..], records[1..])
  }
}

// A log that's cut short loses its last records, and never changes or invents one.
pub proof fn cut_loses_only_the_end(start: [u8], log: [u8]) {
  require start.is_prefix_of(log)

  claim records_in(start).is_prefix_of(records_in(log))

  record_ignores_the_rest(start, log)
  if read(start) is some((_, rest)) and read(log) is some((_, more)) {
    cut_loses_only_the_end(rest, more)
  }
}

proof fn record_ignores_the_rest(start: [u8], log: [u8]) {
  require start.is_prefix_of(log)

  claim if read(start) is some((record, rest)) {
    read(log) is some((same, more)) and same == record and rest.is_prefix_of(more)
  }

  if start.size > 0 {
    number_ignores_the_rest(start[1..], log[1..])
    at = 1 + leb128.end(start[1..], 0)
    number_ignores_the_rest(start[at..], log[at..])
  }
}

proof fn number_ignores_the_rest(start: [u8], log: [u8]) {
  require start.is_prefix_of(log)

  claim if leb128.end(start, 0) > 0 {
    leb128.end(log, 0) == leb128.end(start, 0) and leb128.first(log) == leb128.first(start)
  }

  claim if leb128.signed_end(start, 0) > 0 {
    leb128.signed_end(log, 0) == leb128.signed_end(start, 0)
      and leb128.first_signed(log) == leb128.first_signed(start)
  }

  same_end(start, log, 0)
  same_value(start, log, leb128.end(start, 0))
}

proof fn same_end(start: [u8], log: [u8], from: Int) {
  require start.is_prefix_of(log)
  decreases 10 - from

  claim if leb128.end(start, from) > 0 { leb128.end(log, from) == leb128.end(start, from) }
  claim if leb128.signed_end(start, from) > 0 {
    leb128.signed_end(log, from) == leb128.signed_end(start, from)
  }

  if from < 10 { same_end(start, log, from + 1) }
}

proof fn same_value(start: [u8], log: [u8], size: Int) {
  require start.is_prefix_of(log), size <= start.size

  claim leb128.value(log, size) == leb128.value(start, size)

  if size > 0 { same_value(start, log, size - 1) }
}
