// The outside world's end of the service. It can't tell which machine an output came from.
import ./kernel { Output }

// Repeats are expected after a takeover. The last two mean that a sender broke the rules.
pub type Verdict = accepted | repeat | contradiction | gap

pub type Receiver { pub readonly accepted: List<Output> }
  // Each number is accepted once, with no gaps.
  claim every index, output in @accepted { output.number == index + 1 }

pub fn Receiver.new() -> Receiver { Receiver { accepted: [] } }

pub fn Receiver.has(self, output: Output) -> Bool { @accepted.get(output.number - 1) == output }

pub fn Receiver.offer(edit self, output: Output) -> Verdict {
  claim (result is :accepted) == (output.number == old @accepted.size + 1)
  claim @accepted == if result is :accepted { old @accepted + [output] } else { old @accepted }

  // Nothing new is ever thrown away as a repeat.
  claim (result is :repeat) == (old @accepted).has(output)

  if output.number == @accepted.size + 1 {
    @accepted.push(output)
    return :accepted
  }

  if not 1 <= output.number <= @accepted.size { return :gap }
  if @accepted[output.number - 1] == output { :repeat } else { :contradiction }
}
