test describe_event {
  :dispatch(1) => "dispatch task 1"
  :preempt(2)  => "preempt for task 2"
  :input(-3)   => "input -3"
  :clock(4000) => "clock +4,000us"
  :output      => "output"
  :progress    => "progress"
  :shutdown    => "shutdown"
}
