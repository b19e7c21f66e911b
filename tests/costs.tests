// Pins what calls cost on a faultless cable, so that a change to the protocol can't add to it.
import crc
import slowlink { Agent, Cable, CableOptions, Host }
import ../board/samples { sampler }

// Returns the total round trips and bytes of 600 calls, and a checksum of each call's own.
fn costs(seed: Int) -> (Int, Int, u32) {
  var host = Host(Cable(Agent(sampler()), CableOptions { seed })), checksum: u32 = 0
  host.attach()
  start = host.traffic()
  for turn in 0..600 {
    before = host.traffic()
    match turn % 4 {
      0 => _ = host.step()
      1 => _ = host.run(u32(turn))
      2 => _ = host.read(4096, turn)
      else => host.write(8192, List.filled_by(turn, i => u8((i * i + turn) % 251)))
    }

    checksum = crc.crc32(checksum, "{host.traffic().since(before)}")
  }

  total = host.traffic().since(start)
  (total.round_trips, total.bytes_sent + total.bytes_received, checksum)
}

test "each call keeps its cost, whatever the cable's seed" {
  expect costs(each(0, 1, -1, 1 << 40)) == (599, 57_381, 3_400_315_762)
}
