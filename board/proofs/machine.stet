// Terms for the claims that compare a run with single steps.
part of machine

// Why the instruction at pc can't run, if it can't, and the machine after a step.
spec fn Machine.stepped(self) -> (StopReason?, Machine) {
  opaque

  var machine = self
  reason = machine.step()
  (reason, machine)
}

pub spec fn Machine.after_steps(self, count: Int) -> Machine {
  if count <= 0 { self } else { @after_steps(count - 1).stepped().1 }
}
