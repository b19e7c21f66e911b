// Says what a run does without the devices. The board's proofs and the mirror's meet here.
import ./instructions { Registers }
import ./processor { execute }
import ./ram { Ram }

pub spec data Core { registers: Registers, ram: Ram }

// What one request did. `after` still has the marks that its report takes.
pub spec data Change { before: Core, after: Core }

// This is none if the instruction stops the processor, or needs a device.
pub spec fn Core.next(self) -> Core? {
  opaque

  var registers = @registers, ram = @ram
  reason = execute(edit registers, edit ram, @registers.get(:pc))
  if reason is none { Core { registers, ram } } else { none }
}

pub spec fn Core.after(self, count: Int) -> Core? {
  if count <= 0 { self } else { (try @after(count - 1)).next() }
}

// Whether `end` is where that many instructions lead. If they use a device, it says only that
// whatever changed after any instruction before that is marked.
pub spec fn Core.runs_to(self, end: Core, count: Int) -> Bool {
  end.ram.accounts_for(@ram)
    and (if @after(count) is some(last) { last == end })
    and every done in 0..=count {
      if @after(done) is some(midway) { end.ram.accounts_for(midway.ram) }
    }
}
