part of simulation

// What's true between any two phases of a tick. The claims in simulation.stet follow from it.
spec fn Simulation.is_sound(self) -> Bool {
  @primary.is_sound()
    and @standby.is_sound()
    and (@has_crashed or @standby.role is :following)
    and @loses_no_record()
    and @primary.acks_at_most(@network, @standby.log().position())
    and @standby_has_causes(@network.primary.outputs.messages())
    and @standby_has_causes(@receiver.accepted)
    and @primary.confirms_at_most(@network, @receiver.accepted.size)
    and @network.primary.leads_to(@last_from_primary(), @receiver.accepted.size)
    and @standby.accounts_for_outputs(@network, @receiver.accepted.size)
}

// Records are only lost in the crash, and then only from the end.
spec fn Simulation.loses_no_record(self) -> Bool {
  if @standby.role is :in_charge(_) { return true }
  to_come = @standby.log_to_come(@network)
  to_come.is_start_of(@primary.history)
    and (@has_crashed or to_come.records == @primary.history.records)
}

// The crash may lose the latest outputs that the primary sent.
spec fn Simulation.last_from_primary(self) -> Int {
  if @has_crashed {
    @network.primary.outputs.messages().last()?.number else 0
  } else {
    @primary.released()
  }
}

spec fn Simulation.standby_has_causes(self, outputs: [Output]) -> Bool {
  every output in outputs { @standby.log().causes(output) }
}

// Both machines have the user's time to stop. A live primary is run in time for its heartbeat, and
// the standby will hear that in time.
spec fn Simulation.is_on_time(self) -> Bool {
  0 <= @now.micros() <= 1 << 56
    and @primary.driver.stop_at == @stop_at
    and @standby.driver.stop_at == @stop_at
    and @primary.settings.heartbeat == @standby.settings.heartbeat
    and (@has_crashed
      or (@now <= @primary.heartbeat_at
        and @standby.hears_primary(@network, @primary.heartbeat_at)))
}

spec fn Simulation.follows(self, inputs: [Input]) -> Bool {
  @primary.history.follows(inputs) and @standby.history.follows(inputs)
}

proof fn accepted_in_order(receiver: Receiver, log: History) {
  require every output in receiver.accepted { log.causes(output) }

  claim receiver.accepted.is_prefix_of(log.outputs())
}
