part of simulation

// What's true between any two phases of a tick. The claims in simulation.stet follow from it.
spec fn Simulation.is_sound(self) -> Bool {
  @primary.is_sound()
    and @standby.is_sound()
    and (@has_crashed or @standby.role is :following)
    and @loses_no_record()
    and @primary.acks_at_most(@network, @standby.log().records.size)
    and @standby_has_causes(@network.primary.outputs.messages())
}

// Records are only lost in the crash, and then only from the end.
spec fn Simulation.loses_no_record(self) -> Bool {
  if @standby.role is :in_charge(_) { return true }
  to_come = @standby.log_to_come(@network)
  to_come.is_start_of(@primary.history)
    and (@has_crashed or to_come.records == @primary.history.records)
}

spec fn Simulation.standby_has_causes(self, outputs: [Output]) -> Bool {
  every output in outputs { @standby.log().causes(output) }
}

spec fn Simulation.follows(self, inputs: [Input]) -> Bool {
  @primary.history.follows(inputs) and @standby.history.follows(inputs)
}
