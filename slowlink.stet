// Debugs an invented board over a slow cable, in as few round trips as it can.
//
// An Agent runs on the board. A Host talks to it over a Link, such as the simulated Cable, and
// keeps a mirror of its RAM. README.md has an example, and host/host.stet has the calls.

pub module

import ./agent/agent
import ./board/devices
import ./board/instructions
import ./board/machine
import ./board/pages
import ./board/processor
import ./board/ram
import ./board/watchpoints
import ./host/channel
import ./host/host
import ./host/predictor
import ./wire/cable
import ./wire/link
import ./wire/replies

// The host.
pub type Host<L: Link> = host.Host<L>
pub type Options = host.Options
pub type Attempts = channel.Attempts
pub type Lookahead = predictor.Lookahead
pub type Problem = host.Problem
pub type Traffic = channel.Traffic
pub type Outcome = replies.Outcome

// The cable.
pub trait Link = link.Link
pub type Cable = cable.Cable
pub type CableOptions = cable.CableOptions
pub type Baud = cable.Baud
pub type Percent = cable.Percent
pub type Mishap = cable.Mishap

// The board.
pub type Agent = agent.Agent
pub type Machine = machine.Machine
pub type Motion = machine.Motion
pub type Stop = machine.Stop
pub type StopReason = processor.StopReason
pub type Watchpoint = watchpoints.Watchpoint
pub type WatchKind = watchpoints.WatchKind
pub type Hit = watchpoints.Hit
pub type HitMask = watchpoints.HitMask
pub type Values = watchpoints.Values
pub type Register = instructions.Register
pub type Registers = instructions.Registers
pub type Instruction = instructions.Instruction
pub type Device = devices.Device
pub type Devices = devices.Devices
pub type Ram = ram.Ram
pub type PageSet = pages.PageSet
pub type Page = pages.Page

pub const ram_size = pages.ram_size
pub const page_size = pages.page_size
pub const max_breakpoints = machine.max_breakpoints
pub const max_watchpoints = watchpoints.max_watchpoints

// Returns the image of a program, for `Agent.new` or `Host.write`. An instruction takes four bytes.
pub fn assemble(program: [Instruction]) -> List<u8> { instructions.assemble(program) }
