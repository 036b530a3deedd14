part of history

// A history keeps up with its kernel, as long as it gets a record of each checkpoint.
pub proof fn keeps_up(history: History, earlier: Kernel, kernel: Kernel, checkpoint: Checkpoint?) {
  about history.explains(earlier), kernel.comes_from(earlier, checkpoint)

  require history.explains(earlier), kernel.comes_from(earlier, checkpoint)

  claim if checkpoint is some(made) {
    history.is_one_behind(kernel, made)
  } else {
    history.explains(kernel)
  }

  if replay(history.boot, history.records) is some(logged) {
    stretches_join(
      logged,
      earlier.instructions - history.end(),
      kernel.instructions - earlier.instructions,
    )
  }
}

// Whether the kernel has just made this checkpoint, which the history has yet to get.
pub spec fn History.is_one_behind(self, kernel: Kernel, checkpoint: Checkpoint) -> Bool {
  next = @then(checkpoint)
  next.explains(kernel)
    and @end() <= checkpoint.instructions
    and next.end() == checkpoint.instructions
    and checkpoint.position == next.position()
    and next.inputs() == @inputs() + (if checkpoint.event is :input(value) { [value] } else { [] })
    and if checkpoint.output is some(output) {
      next.outputs() == @outputs() + [output] and output.number == @outputs().size + 1
    } else {
      next.outputs() == @outputs()
    }
}

// Later records never change what the earlier ones delivered or sent.
pub proof fn past_is_fixed(history: History, longer: History) {
  about history.is_start_of(longer)

  require history.is_start_of(longer)
  decreases longer.records.size

  claim history.inputs().is_prefix_of(longer.inputs())
  claim history.outputs().is_prefix_of(longer.outputs())
  claim every output: Output {
    if history.causes(output) { longer.causes(output) }
  }

  if history.records.size < longer.records.size {
    past_is_fixed(history, History { ..longer, records: longer.records[..longer.records.size - 1] })
  }
}

// A copy changes nothing that has happened.
pub proof fn copy_goes_on(history: History, kernel: Kernel) {
  about history.copied(kernel)

  require history.explains(kernel)

  claim history.copied(kernel).explains(kernel)
  claim history.copied(kernel).outputs() == history.outputs()
  claim history.copied(kernel).inputs() == history.inputs()
  claim every first: Kernel {
    if history.began_with(first) { history.copied(kernel).began_with(first) }
  }
}
