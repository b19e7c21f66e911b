// The host's latest request, kept so that it can be sent again.
import ../wire/frames { Frame, Stamp, fresh_start, unnumbered }
import ../wire/requests { Encoded, Request, Retry }

pub type Outgoing { stamp: Stamp = unnumbered, encoded: Encoded = Encoded() }

pub fn Outgoing.new() -> Outgoing { Outgoing {} }

pub fn Outgoing.set(edit self, request: Request) {
  claim request.action is :attach or @stamp == Stamp(request.session, request.number)

  @stamp = request.frame_stamp()
  @encoded.set(request)
}

// The first two are the request's own frame. `first` is for a line that's known to be clean, so it
// saves the byte of a fresh start.
pub type Form = first | plain | retry(Retry)

// A frame's bytes, and the checksum by which a notice would name it.
pub data Sending { bytes: List<u8>, checksum: u32 }

pub spec fn Outgoing.is_sent_as(self, bytes: [u8]) -> Bool {
  any form: Form { bytes == @sending(form).bytes }
}

pub fn Outgoing.sending(self, form: Form) -> Sending {
  // However it's sent, it has the request's stamp, which tells the agent not to run it twice.
  claim Frame.send.calls.size == 1
  claim before Frame.send(frame, _) { frame.is_from(:host, @stamp) }

  :retry(retry) = form else return Sending(Frame(:host, @stamp, @encoded.message()), form)
  message = @encoded.with_retry(retry)
  Sending(Frame(:host, @stamp, message.written()), form)
}

fn Sending.new(frame: Frame, form: Form) -> Sending {
  var bytes = List<u8>()
  if form is not :first { bytes.extend(fresh_start) }
  frame.send(piece => bytes.extend(piece))
  Sending { bytes, checksum: frame.checksum }
}
