// Helpers for any test that drives a host.
import slowlink {
  Agent, Cable, Host, Link, Machine, Motion, Options, Outcome, Problem, Register, Stop, Watchpoint,
}

pub const one_step = Stop { reason: :stepped, executed: 1 }

// A host that has just attached to a new board, on a faultless cable.
pub fn attached(image: [u8], options: Options = Options {}) -> Host<Cable> {
  var host = Host(Cable(Agent(image)), options)
  host.attach()
  host
}

// Returns how many round trips the work took.
pub fn round_trips(edit host: Host<Cable>, work: fn(edit Host<Cable>) fails Problem) -> Int {
  before = host.traffic()
  work(edit host)
  host.traffic().since(before).round_trips
}

pub fn attach_until_answered<L: Link>(edit host: Host<L>) {
  loop {
    host.attach() catch Problem.no_answer { continue }
    return
  }
}

const no_limit = Int.max_value()

// Recovers until there's an outcome, and checks that other calls are refused until then.
pub fn recovered<L: Link>(edit host: Host<L>, max_recoveries: Int = no_limit) -> Outcome {
  for _ in 0..max_recoveries {
    expect host.read(0, 1) fails Problem.needs_recovery
    expect host.write(1024, "refused") fails Problem.needs_recovery
    expect host.run(9, [24, 44]) fails Problem.needs_recovery
    outcome = host.recover() catch Problem.no_answer { continue }
    return outcome else panic("a request was unanswered")
  }

  panic("the outcome never got through")
}

// Makes the same run through the host and on a machine that's used directly, and compares them.
pub fn check_run<L: Link>(
  edit host: Host<L>,
  edit plain: Machine,
  limit: u32,
  breakpoints: [u32] = [],
  watchpoints: [Watchpoint] = [],
  motion: Motion = :run,
  max_recoveries: Int = no_limit,
) {
  outcome = Outcome.stopped(match motion {
    :run => host.run(limit, breakpoints, watchpoints)
    :step_over => host.step_over(limit, breakpoints, watchpoints)
    :step_out => host.step_out(limit, breakpoints, watchpoints)
  }) catch Problem.no_answer {
    recovered(edit host, max_recoveries)
  }

  expect outcome == :stopped(plain.run(limit, breakpoints, watchpoints, motion))
  for register in Register.all {
    expect host.register(register) == plain.registers.get(register)
  }
}
