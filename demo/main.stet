// Steps through a recursive program at 9,600 baud, and shows a backtrace at each stop. It does that
// with and without guessing, and on a noisy cable, and says what each session cost.
import slowlink { Agent, Cable, CableOptions, Host, Options, assemble }

// Works out 12! in r1, recursively. Each call keeps its n just below its frame record.
fn factorial_program() -> List<u8> {
  assemble([
    :set(:r0, 12),
    :call(2),
    :halt,
    :push(:r0),
    :jump_if_less(:r2, :r0, 3),
    :set(:r1, 1),
    :leave,
    :add_number(:r0, :r0, -1),
    :call(-5),
    :load(:r0, :fp, -4),
    :multiply(:r1, :r0),
    :leave,
  ])
}

// What a debugger shows at a stop, and how many reads it made for that.
data View { text: Text, reads: Int }

// These are ordinary reads. Nothing here knows about the mirror.
fn look(edit host: Host<Cable>) -> View {
  pc = host.register(:pc)
  var view = View { text: "{pc.hex(4)}: {host.read_word(pc).hex(8)} ", reads: 1 }
  var frame = host.register(:fp)
  while frame != 0 {
    is_pushed = frame - 4 >= host.register(:sp)
    n = host.read_word(frame - 4)
    view.text.add(if is_pushed { " f({n})" } else { " f(?)" })
    frame = host.read_word(frame)
    view.reads += 2
  }

  view
}

data Session { views: List<View>, round_trips: Int, elapsed: Duration, result: u32 }

fn debug(options: Options, line: CableOptions) -> Session {
  var host = Host(Cable(Agent(factorial_program()), line), options)
  host.attach()
  var views = List<View>()
  while host.step().reason == :stepped { views.push(look(edit host)) }
  Session {
    views,
    round_trips: host.traffic().round_trips,
    elapsed: host.link().elapsed,
    result: host.register(:r1),
  }
}

fn print_cost(title: Str, session: Session) {
  seconds = session.elapsed.float_seconds().to_fixed(1)
  Console.print("{title.pad_end(26)}{session.round_trips} round trips, {seconds} s")
}

fn main() {
  guessing = debug(Options {}, CableOptions {})
  for view in guessing.views[..10] { Console.print(view.text) }
  Console.print("... and after {guessing.views.size} steps, r1 is {guessing.result}.\n")

  reads = guessing.views.sum(view => view.reads)
  Console.print("The debugger made {reads} reads. Without a mirror, each would be a round trip.")
  print_cost("Mirror alone:", debug(Options { lookahead: 0 }, CableOptions {}))
  print_cost("Mirror and guessing:", guessing)

  noisy = debug(Options {}, CableOptions { mishap_percent: 20 })
  print_cost("The same, 20% mishaps:", noisy)
  Console.print("The noisy cable showed the same at every stop: {noisy.views == guessing.views}")
}
