part of kernel

// A stretch of instructions can be split anywhere.
pub proof fn stretches_join(kernel: Kernel, first: Int, second: Int) {
  require first >= 0, second >= 0

  claim if kernel.after(first) is some(between) {
    identical(kernel.after(first + second), between.after(second))
  }

  if second > 0 { stretches_join(kernel, first, second - 1) }
}

// Up to a trap, the kernel's steps are just those of its current task.
proof fn runs_as_one_task(kernel: Kernel, count: Int) {
  require kernel.mode is :running, count >= 0, kernel.instructions + count <= 1 << 56

  claim if cpu.after(kernel.code, kernel.tasks[kernel.current].context, kernel.memory, count)
      is some(state) {
    identical(kernel.after(count), kernel.moved_to(state, count))
  }

  if count > 0 { runs_as_one_task(kernel, count - 1) }
}
