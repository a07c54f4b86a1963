// OFFICES=NAME:TOKEN,… REGISTRARS=NAME:TOKEN,… birth-desk --listen HOST:PORT --data FOLDER
//
// Issues birth registration numbers over UDP. README.md describes the protocol.
import cli
import error
import net
import serving
import system
import tasks
import server/saved_state
import ./access { Staff }
import ./desk
import ./protocol
import ./state { State, database }

// Every change to the register is one that the owner of its datagram's token may make.
claim before State.apply(_, change) inside desk.respond {
  any Staff.identify returned some(caller) { desk.may_make(caller, change) }
}

// Nothing else changes the register, reads it or replies, so new code can't go round the checks.
claim never uses saved_state.Database.change except [desk.save, desk.mark_old_forms]
claim never uses saved_state.Database.state except [desk.run]
claim never uses Udp.reply except [answer]

// Beyond this, datagrams wait in the socket's buffer or are dropped, and offices send them again.
const max_requests_at_once = 1024
const request_timeout = 4s

data Options is cli.Cli {
  listen: net.Address,  // where offices send their datagrams
  data: cli.File,       // the folder that holds the register
}

data Datagram { sender: net.Peer, bytes: List<u8> }

fn next_datagram(socket: net.Socket) -> tasks.Next<Datagram> {
  var bytes = List<u8>()
  match Udp.receive(socket, edit bytes, protocol.max_datagram_size) {
    :ok(_, sender) => :ok(Datagram { sender, bytes })
    :refused | :timed_out => :not_yet
    :closed | :canceled | :malformed => :done
  }
}

fn answer(socket: net.Socket, staff: Staff, datagram: Datagram) {
  // A reply goes only to whoever sent its request, as the desk worded it.
  claim before Udp.reply(_, to, bytes) {
    to == datagram.sender and any desk.respond(_, request) returned some(text) {
      request == datagram.bytes and bytes == text.bytes
    }
  }

  reply = desk.respond(staff, datagram.bytes) else return

  // A reply that can't be sent is like one that's lost on the way.
  _ = Udp.reply(socket, datagram.sender, reply)
}

// Gives each datagram a task of its own. Once it's canceled, it finishes those that have begun.
fn answer_all(socket: net.Socket, staff: Staff) {
  tasks.workers<Datagram>(
    max_tasks: max_requests_at_once,
    limits: tasks.request_limits,
    () => next_datagram(socket),
    datagram => tasks.uncanceled(request_timeout, () => answer(socket, staff, datagram)),
  )
  if not tasks.is_canceled() { fail error.other("the socket failed") }
}

// Returns after SIGTERM.
fn serve(address: net.Address, staff: Staff) {
  _serving = serving.begin()
  socket = net.listen_udp(address.host, address.port)
  port = LocalPort.of_socket(socket) else fail error.other("the socket has no port")
  Console.line("listening on {address.line_with_port(port)}")
  tasks.cancel_when(() => answer_all(socket, staff), () => { _ = Signal.wait_for_term() })
}

// The exit code is 2 for a bad setting, 3 if the data is in use, 4 if it's damaged, and 1 for any
// other failure.
fn main() {
  system.private_file_modes()  // so that this machine's other users can't read the register
  options = cli.read<Options>("birth-desk")
  staff = Staff.from_env()
  with saved_state.Store = database.open_in(options.data.path()) {
    desk.mark_old_forms()
    database.upkeep().run(() => serve(options.listen, staff))
  }
}
