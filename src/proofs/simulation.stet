part of simulation

// What's true between any two ticks. The claims in simulation.stet follow from it.
spec fn Simulation.is_sound(self, inputs: [Input]) -> Bool {
  @primary.is_sound(inputs)
    and @standby.is_sound()
    and identical(@primary.history.boot, @standby.history.boot)
}
