import ./instructions { Instruction, assemble }
import ./samples { base_case, counter, factorial }

fn r0_after(program: [Instruction]) -> u32 {
  var machine = Machine.new(assemble(program + [Instruction.halt]))
  expect machine.run(100).reason == :halted
  machine.registers.get(:r0)
}

test r0_after {
  [:set(:r0, -2)]                                   => 0xffff_fffe
  [:set(:r0, -2), :set_high(:r0, 0x8001)]           => 0x8001_fffe
  [:set(:r1, 5), :add_number(:r0, :r1, -7)]         => 0xffff_fffe
  [:set(:r0, -1), :set(:r1, 3), :add(:r0, :r1)]     => 2
  [:set(:r0, 9), :set(:r1, 3), :subtract(:r0, :r1)] => 6
  [:set(:r1, 0x1234), :store(:r1, :r2, 200), :load_byte(:r0, :r2, 201)] => 0x12
  [:set(:r1, 0x1234), :store_byte(:r1, :r2, 201), :load(:r0, :r2, 200)] => 0x3400
  [:set(:r1, 7), :push(:r1), :push(:r2), :pop(:r0), :pop(:r0)] => 7
  [:jump_if_equal(:r1, :r2, 2), :set(:r0, 1)]       => 0
  [:jump_if_equal(:r1, :sp, 2), :set(:r0, 1)]       => 1
  [:set(:r1, -1), :jump_if_less(:r1, :r2, 2), :set(:r0, 1)] => 0
  [:set(:r1, 40), :store(:r1, :sp, 0), :load(:r0, :sp, 0), :load(:r0, :sp, 0)] => 41
}

test "recursion unwinds to an empty stack" {
  var machine = Machine.new(factorial(5))
  expect machine.run(1000) == Stop { reason: :halted, executed: 41 }
  expect machine.registers.get(:r1) == 120 and machine.registers.get(:sp) == ram_size
  expect machine.run(1) == Stop { reason: :halted, executed: 0 }
}

test "a run stops on arriving at a breakpoint, and can leave it" {
  var machine = Machine.new(counter())
  expect machine.run(100, [0, 256 + 4]) == Stop { reason: :breakpoint, executed: 3 }
  expect machine.run(3, [0]) == Stop { reason: :breakpoint, executed: 3 }
  expect machine.run(2, [0]) == Stop { reason: :stepped, executed: 2 }
}

test "a call leaves a frame record" {
  var machine = Machine.new(factorial(0))
  expect machine.run(100, [base_case]).reason == :breakpoint
  expect machine.registers.get(:fp) == ram_size - 8
  expect machine.ram.bytes[ram_size - 8..] == [0, 0, 0, 0, 8, 0, 0, 0]
}

test "blank memory isn't a program" {
  var machine = Machine.new([])
  expect machine.run(1) == Stop { reason: :illegal_instruction, executed: 0 }
}

test "an instruction that can't run changes nothing" {
  instruction: Instruction = each(
    Instruction.load(:r0, :r1, -2),
    :load(:r0, :r1, 12),
    :store(:r1, :r1, 4),
    :load_byte(:r0, :r1, 0),
    :store_byte(:r0, :r1, 0),
    :push(:r1),
    :pop(:r0),
    :call(1),
    :leave,
  )
  var machine = Machine.new(assemble([instruction]))
  machine.registers.set(:r1, ram_size)
  machine.registers.set(:sp, ram_size + 4)
  machine.registers.set(:fp, ram_size - 4)
  before = copy machine
  expect machine.run(1) == Stop { reason: :bad_access, executed: 0 }
  expect machine == before
}

test "code isn't fetched from a device" {
  var machine = Machine.new([])
  machine.registers.set(:pc, ram_size)
  expect machine.run(1).reason == :bad_access and machine.devices.next_sample == 0
}

// Why the program stops, and after how many instructions, with a limit of 9 and a breakpoint at 16.
fn stop_of(motion: Motion, program: [Instruction]) -> (StopReason, u32) {
  var machine = Machine.new(assemble(program))
  machine.registers.set(:fp, 100)
  stop = machine.run(9, [16], [], motion)
  (stop.reason, stop.executed)
}

test stop_of {
  :step_over, [:set(:r0, 1)]               => (:finished, 1)
  :step_over, [:leave]                     => (:finished, 1)
  :step_over, [:jump(4)]                   => (:finished, 1)
  :step_over, [:halt]                      => (:halted, 0)
  :step_over, [:call(1), :leave]           => (:finished, 2)
  :step_over, [:call(1), :call(1), :leave] => (:finished, 4)
  :step_over, [:call(4)]                   => (:breakpoint, 1)
  :step_over, [:call(0)]                   => (:stepped, 9)
  :step_over, [:call(1), :call(1)]         => (:illegal_instruction, 2)
  :step_out, [:leave]                      => (:finished, 1)
  :step_out, [:call(1), :leave]            => (:finished, 3)
  :step_out, [:set(:fp, -1), :leave]       => (:bad_access, 1)
}

test "calls and leaves match in the order that they run, whatever the stack holds" {
  // This returns to its caller without a leave.
  expect stop_of(:step_over, [:call(2), :halt, :pop(:fp), :pop(:pc)]) == (:halted, 3)

  // This leave doesn't return to its caller.
  expect stop_of(:step_over, [:call(1), :set(:fp, 200), :leave]) == (:finished, 3)

  // This call's frame record overwrites the call.
  expect stop_of(:step_out, [:set(:sp, 8), :call(1), :leave]) == (:finished, 4)
}

test "a limit of 0 runs nothing" {
  var machine = Machine.new(counter())
  expect machine.run(0, [0], [], each(Motion.all)) == Stop { reason: :stepped, executed: 0 }
  expect machine == Machine.new(counter())
}
