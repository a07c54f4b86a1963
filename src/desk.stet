// Answers one datagram. A change gets its reply only once it's on disk.
import error
import server/rules
import ./protocol { Malformed, Request }
import ./state { Refusal, database }

// Returns none if the datagram gets no reply.
pub fn respond(datagram: [u8]) -> Text? {
  envelope = try protocol.open(datagram)
  answer = run(protocol.parse(envelope.words)) catch e {
    match e {
      Malformed(part) => "ERR {part.name}"
      Refusal(reason) => "ERR {reason.name}"
      error.Error(failure) => {
        // It may have been saved all the same, which a retransmission will find out.
        Log.line("can't save a change: {failure}")
        "ERR try_again"
      }
    }
  }

  "{envelope.tag} {answer}\n"
}

fn run(request: Request) -> Text {
  match request {
    :register(id, birth) => {
      form = database.change(rules.no_caller(), (state, _) => state.register(id, birth))
      protocol.describe(id, form)
    }
  }
}
