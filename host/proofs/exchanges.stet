// Laws that join the host's proofs to the agent's. A request goes straight to the real executor,
// and its report's bytes straight to the real host. That leaves out the request's encoding, the
// frames and the channel. The host's link is never used.
part of host

import ../../agent/agent { Executor }
import ../../board/machine { Machine, core_of }
import ../../wire/cable { Cable }
import ../../wire/replies { decode_report }
import ../../wire/survey { ram_digest }

// Whether all that the host knows of the board and its agent is true.
spec fn is_in_step(host: Host<Cable>, executor: Executor) -> Bool {
  host.knows(core_of(executor.machine))
    and host.packer == executor.packer
    and (if host.last_limit is some(limit) { limit == executor.last_run.limit })
    and (if host.last_breakpoints is some(known) { known == executor.last_run.breakpoints })
}

// This is false only if the remembered pages have changed, and yet have the same digest.
spec fn has_no_collision(host: Host<Cable>, executor: Executor) -> Bool {
  ram = executor.machine.ram
  stretches = host.mirror.remembered else return true
  host.mirror.is_digest_sound(ram_digest(ram, stretches), ram.bytes)
}

// How the report that the host takes came to be written. A retry has no survey. It may be what runs
// the request, or may have the report rewritten for its own wants.
pub type Delivery = own_frame | retry | rewritten(Wants)

fn Delivery.has_no_wants(self) -> Bool {
  if self is :rewritten(wants) { wants.size == 0 } else { true }
}

// An attach puts a host in step, whatever has happened to it or to the board.
pub fn attach_in_step(edit host: Host<Cable>, edit executor: Executor, session: u32, number: u64) {
  claim succeeds and is_in_step(host, executor)

  host.forget()
  request = Request { session, number, action: :attach, wants: no_wants() }
  _ = exchange(edit host, edit executor, request, :own_frame)
}

// A run keeps it in step, and has the limit and breakpoints that were asked for, sent or not. It
// has just its own watchpoints and motion, and the host is given the machine's whole stop.
pub fn run_in_step(
  edit host: Host<Cable>,
  edit executor: Executor,
  number: u64,
  limit: u32,
  breakpoints: [u32],
  watchpoints: [Watchpoint],
  motion: Motion,
  wants: Wants,
  delivery: Delivery,
) -> Outcome {
  spec was_in_step = is_in_step(old host, old executor) and has_no_collision(old host, old executor)
  require breakpoints.size <= max_breakpoints, watchpoints.size <= max_watchpoints
  claim if was_in_step { succeeds and is_in_step(host, executor) }
  claim Machine.run.calls.size == 1
  claim before Machine.run(_, its_limit, its_breakpoints, its_watchpoints, its_motion) {
    its_watchpoints == watchpoints
      and its_motion == motion
      and if was_in_step { its_limit == limit and its_breakpoints == breakpoints }
  }

  claim if was_in_step and succeeds {
    any Machine.run(_, _, _, _, _) returned stop { result == :stopped(stop) }
  }

  action = host.run_action(limit, breakpoints, watchpoints, motion)
  exchange(edit host, edit executor, host.request(number, action, wants), delivery)
}

// A write keeps it in step, and puts exactly its bytes in RAM.
pub fn write_in_step(
  edit host: Host<Cable>,
  edit executor: Executor,
  number: u64,
  write: Write,
  is_recovered: Bool,
  delivery: Delivery,
) {
  require write.bytes.size <= max_write_size, delivery.has_no_wants()
  claim if is_in_step(old host, old executor) and has_no_collision(old host, old executor) {
    succeeds
      and is_in_step(host, executor)
      and executor.machine.ram.holds_write(old executor.machine.ram, write.address, write.bytes)
  }

  packed = host.pack(write.bytes)
  request = host.request(number, write_action(write, packed), no_wants())

  // A write that had to be recovered is taken in without its bytes.
  _ = exchange(edit host, edit executor, request, delivery, if is_recovered { none } else { write })
}

// So does every other request.
pub fn other_in_step(
  edit host: Host<Cable>,
  edit executor: Executor,
  number: u64,
  action: Action,
  wants: Wants,
  delivery: Delivery,
) {
  require action is not :attach | :run(_) | :write(_)
  claim if is_in_step(old host, old executor) and has_no_collision(old host, old executor) {
    succeeds and is_in_step(host, executor)
  }

  _ = exchange(edit host, edit executor, host.request(number, action, wants), delivery)
}

fn exchange(
  edit host: Host<Cable>,
  edit executor: Executor,
  request: Request,
  delivery: Delivery,
  written: Write? = none,
) -> Outcome fails Problem {
  spec done = (old executor).performed(request.action)
  claim executor.last_run == done.last_run and executor.machine.ram.bytes == done.machine.ram.bytes
  claim if is_prepared(old host, old executor, request, delivery, written) {
    succeeds
      and result == done.outcome
      and host.knows(core_of(executor.machine))
      and host.packer == executor.packer
  }

  spec change = Change { before: core_of(executor.machine), after: core_of(done.machine) }
  executor.run(if delivery is :retry { Request { ..request, remembered: none } } else { request })
  if delivery is :rewritten(wants) { executor.rewrite_report(wants) }
  report = decode_report(executor.last.report.written(), host.registers) else fail :bad_reply
  prove if is_prepared(old host, old executor, request, delivery, written) {
    host.can_believe(report, written, change)
      and report.unpacks_to(change.after, host.packer, executor.packer)
  }

  host.take_in(:report(report), written)
}

// The host has already packed any write, so its packer is as the agent's will be after the action.
spec fn is_prepared(
  host: Host<Cable>,
  executor: Executor,
  request: Request,
  delivery: Delivery,
  written: Write?,
) -> Bool {
  (machine, done) = (executor.machine, executor.performed(request.action))
  host.mirror.agrees_with(machine.ram.bytes)
    and host.registers == (if request.action is :attach { Registers {} } else { machine.registers })
    and host.packer == done.packer
    and (request.remembered is none
      or (request.remembered == host.mirror.remembered and has_no_collision(host, executor)))
    and (if written is some(write) {
      request.wants.size == 0
        and delivery.has_no_wants()
        and done.machine.ram.holds_write(machine.ram, write.address, write.bytes)
    })
}
