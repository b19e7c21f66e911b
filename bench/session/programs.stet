// Draws the programs that the session debugs. Their instructions are chosen independently, so they
// repeat themselves less than a compiler's output does.
import random
import slowlink { Instruction, Register, assemble, ram_size }

pub const image_size = 64 * 1024
pub const globals_address = image_size
pub const globals_size = 4096

// Each function calls one to three of those on the next level.
const level_count = 10
const functions_per_level = 20
const function_count = level_count * functions_per_level
const main_size = functions_per_level + 3

pub data Program { image: List<u8>, breakpoints: List<u32>, watched: List<u32> }

// r12 points at the globals, and r11 at the sensor.
pub fn draw_program(edit rng: random.Rng, reads_sensor: Bool) -> Program {
  mean_size = (image_size / 4 - main_size) / function_count
  var starts = List.filled_by(function_count, i => main_size + i * mean_size + rng.below(40))
  starts[0] = main_size
  starts.push(image_size / 4)

  var code: List<Instruction> = [
    :set_high(:r12, globals_address >> 16),
    :set_high(:r11, ram_size >> 16),
  ]
  for start in starts[..functions_per_level] { code.push(:call(i16(start - code.size))) }
  code.push(:jump(-functions_per_level))
  for function in 0..function_count {
    code.append(draw_function(edit rng, function, starts, reads_sensor))
  }

  Program {
    image: assemble(code),
    breakpoints: List.filled_by(4, _ => u32(4 * starts[rng.below(function_count)] + 4)),
    watched: List.filled_by(8, _ => u32(globals_address + 4 * rng.below(globals_size / 4))),
  }
}

fn draw_function(
  edit rng: random.Rng,
  function: Int,
  starts: [Int],
  reads_sensor: Bool,
) -> List<Instruction> {
  size = starts[function + 1] - starts[function]
  local_count = 4 + rng.below(37)
  var code = List.filled_by(size, _ => draw_instruction(edit rng, local_count))
  code[0] = :add_number(:sp, :sp, i16(-4 * local_count))
  if reads_sensor { code[1] = :load(:r0, :r11, 0) }
  code[size - 1] = :leave

  // Each part of the body has a branch and then a call, which the branch never skips. The first
  // call is to the function just below, so that every function is reached.
  part_count = 1 + rng.below(3)
  part_size = (size - 3) / part_count
  next_level = (function / functions_per_level + 1) * functions_per_level
  for part in 0..part_count {
    at = 2 + part * part_size + rng.below(part_size - 6)
    code[at] =
      :jump_if_less(draw_register(edit rng), draw_register(edit rng), i16(2 + rng.below(5)))
    if next_level == function_count { continue }
    column = if part == 0 { function % functions_per_level } else { rng.below(functions_per_level) }
    code[at + 6] = :call(i16(starts[next_level + column] - (starts[function] + at + 6)))
  }

  code
}

fn draw_instruction(edit rng: random.Rng, local_count: Int) -> Instruction {
  (a, b) = (draw_register(edit rng), draw_register(edit rng))
  local = i16(-4 - 4 * rng.below(local_count))
  global = i16(4 * rng.below(globals_size / 4))
  match rng.below(20) {
    0..=3 => :load(a, :fp, local)
    4..=7 => :store(a, :fp, local)
    8 => :load(a, :r12, global)
    9 | 10 => :store(a, :r12, global)
    11 | 12 => :set(a, i16(rng.below(1000)))
    13..=15 => :add_number(a, b, i16(rng.below(128) - 64))
    16 | 17 => :add(a, b)
    18 => :subtract(a, b)
    else => :multiply(a, b)
  }
}

fn draw_register(edit rng: random.Rng) -> Register { Register.all[rng.below(11)] }
