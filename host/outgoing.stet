// The host's latest request, kept so that it can be sent again.
import ../wire/frames { Frame, Stamp, fresh_start, unnumbered }
import ../wire/requests { Encoded, Request, Retry }

pub type Outgoing { stamp: Stamp = unnumbered, encoded: Encoded = Encoded() }

pub fn Outgoing.new() -> Outgoing { Outgoing {} }

pub fn Outgoing.set(edit self, request: Request) {
  claim request.action is :attach or @stamp == Stamp(request.session, request.number)

  @stamp = request.frame_stamp()
  @encoded.set(request)
}

// A frame's bytes, and the checksum by which a notice would name it.
pub data Sending { bytes: List<u8>, checksum: u32 }

pub spec fn Outgoing.is_sent_as(self, bytes: [u8]) -> Bool {
  any retry: Retry? {
    any is_line_clean: Bool { bytes == @sending(retry, is_line_clean).bytes }
  }
}

// With no retry, this is the request's own frame.
pub fn Outgoing.sending(self, retry: Retry?, is_line_clean: Bool) -> Sending {
  // However it's sent, it has the request's stamp, which tells the agent not to run it twice.
  claim Frame.send.calls.size == 1
  claim before Frame.send(frame, _) { frame.is_from(:host, @stamp) }

  ending = retry else return Sending(Frame(:host, @stamp, @encoded.message()), is_line_clean)
  message = @encoded.with_retry(ending)
  Sending(Frame(:host, @stamp, message.written()), is_line_clean)
}

fn Sending.new(frame: Frame, is_line_clean: Bool) -> Sending {
  var bytes = List<u8>()
  if not is_line_clean { bytes.extend(fresh_start) }
  frame.send(piece => bytes.extend(piece))
  Sending { bytes, checksum: frame.checksum }
}
