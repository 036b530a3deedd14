part of simulation

// What's true between any two phases of a tick. The claims in simulation.stet follow from it.
spec fn Simulation.is_sound(self) -> Bool {
  @primary.is_sound()
    and @standby.is_sound()
    and @primary.history.began_with(@first_kernel)
    and @standby.history.began_with(@first_kernel)
    and (@primary_has_crashed() or (@standby.role is :following and @service is :up))
    and @loses_no_record()
    and @primary.acks_at_most(@network, @standby.log().position())
    and @standby_has_causes(@network.primary.outputs.messages())
    and @standby_has_causes(@receiver.accepted)
    and @primary.confirms_at_most(@network, @receiver.accepted.size)
    and @network.primary.leaves_no_gap(@last_from_primary(), @receiver.accepted.size)
    and (every earlier in @retired { @can_trust(earlier.connection) })
    and (not @primary_has_crashed() or @is_survived(@primary))
    and (every earlier in @retired { @is_survived(earlier.primary) })
    and if @service is :up {
      @standby.accounts_for_outputs(@network, @receiver.accepted.size)
    } else {
      @is_down_cleanly()
    }
}

// Whether this primary was sound when it crashed, and the standby's log causes all that it let go.
spec fn Simulation.is_survived(self, primary: Primary) -> Bool {
  primary.is_sound()
    and primary.history.began_with(@first_kernel)
    and primary.released_outputs().is_prefix_of(@standby.log().outputs())
}

// The part of `is_sound` that's needed to tell whether the service had finished.
spec fn Simulation.can_be_judged(self) -> Bool {
  @standby.is_sound()
    and @receiver.accepted.is_prefix_of(@standby.log().outputs())
    and @is_survived(@primary)
    and every earlier in @retired { @is_survived(earlier.primary) }
}

// Whether what a crashed machine left on its way is neither a gap nor a second version.
spec fn Simulation.can_trust(self, connection: Connection) -> Bool {
  @standby_has_causes(connection.outputs.messages())
    and connection.leaves_no_gap(
      connection.outputs.messages().last()?.number else 0,
      @receiver.accepted.size,
    )
}

spec fn Simulation.is_down_cleanly(self) -> Bool {
  @can_trust(@network.standby)
    and @standby.forgotten() <= @receiver.accepted.size
    and if @service is :finished(_) {
      @reported_kernel().mode is :off
        and @reported_history().outputs() == @standby.log().outputs()
        and @standby.log().outputs().size <= @receiver.accepted.size
    } else {
      @reported_machine() == @last_in_charge()
    }
}

// Each crash came when it was due and hit the next machine, and only an exposed one was the last.
spec fn Simulation.counts_crashes(self) -> Bool {
  @crashed_as_asked(@crash_times)
    and if @service is :up {
      @crashes.size == @primary_number() + if @primary_has_crashed() { 1 } else { 0 }
    } else {
      @was_exposed()
    }
}

// Records are only lost in a crash, and then only from the end.
spec fn Simulation.loses_no_record(self) -> Bool {
  if @standby.role is :in_charge(_) { return true }
  to_come = @standby.log_to_come(@network)
  to_come.is_start_of(@primary.history)
    and (@primary_has_crashed() or to_come.records == @primary.history.records)
}

// The crash may lose the latest outputs that the primary sent.
spec fn Simulation.last_from_primary(self) -> Int {
  if @primary_has_crashed() {
    @network.primary.outputs.messages().last()?.number else 0
  } else {
    @primary.released()
  }
}

spec fn Simulation.standby_has_causes(self, outputs: [Output]) -> Bool {
  every output in outputs { @standby.log().causes(output) }
}

// Both machines have the user's clocks and time to stop. A live primary is run in time for its
// heartbeat, and the standby will hear that in time.
spec fn Simulation.is_on_time(self) -> Bool {
  0 <= @now.micros() <= 1 << 56
    and @counts_crashes()
    and @has_right_clocks()
    and @primary.driver.stop_at == @stop_at
    and @standby.driver.stop_at == @stop_at
    and @primary.settings.heartbeat == @standby.settings.heartbeat
    and (@primary_has_crashed()
      or (@now <= @primary.heartbeat_at
        and @standby.hears_primary(@network, @primary.heartbeat_at)))
}

// Only the first machine has the primary's clock, and it lives just until the first crash is due.
spec fn Simulation.has_right_clocks(self) -> Bool {
  settings = @given_settings
  @standby.driver.clock_at_boot == settings.standby_clock
    and @primary.driver.clock_at_boot
      == (if @primary_number() == 0 { settings.primary_clock } else { settings.standby_clock })
    and if @crash_times.first() is some(first) {
      if @crashes.is_empty() { not 0s <= first < @now } else { 0s <= first <= @now }
    }
}

spec fn Simulation.follows(self, inputs: [Input]) -> Bool {
  @primary.history.follows(inputs)
    and @standby.history.follows(inputs)
    and every earlier in @retired { earlier.primary.history.follows(inputs) }
}

proof fn accepted_in_order(receiver: Receiver, log: History) {
  require every output in receiver.accepted { log.causes(output) }

  claim receiver.accepted.is_prefix_of(log.outputs())
}

// The receiver has as many outputs as the reported kernel made, and they can only be that kernel's.
proof fn nothing_is_owed(world: Simulation) {
  require world.is_sound()

  claim if world.service is :finished(_) {
    world.receiver.accepted == world.reported_history().outputs()
  }

  claim if world.is_lost() {
    world.receiver.accepted.is_prefix_of(world.reported_history().outputs())
  }

  accepted_in_order(world.receiver, world.standby.log())
  if world.is_lost() and world.standby.role is not :in_charge(_) {
    prove world.standby.log().is_start_of(world.primary.history)
  }
}

// The standby's log causes what the primary has let go, and nothing that it didn't make.
proof fn log_covers_released(world: Simulation) {
  require world.is_sound()

  claim world.can_be_judged()
  claim world.standby.log()
    .outputs()
    .is_prefix_of(world.history_of(world.last_in_charge()).outputs())

  accepted_in_order(world.receiver, world.standby.log())
  if world.standby.role is not :in_charge(_) {
    prove world.standby.log().is_start_of(world.primary.history)
  }

  if not world.primary_has_crashed() {
    prove world.primary.released() <= world.standby.log().outputs().size
  }
}
