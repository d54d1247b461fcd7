// Runs the server: one socket, and a task for each datagram.
import cli
import cores
import io
import net
import serving
import system
import tasks
import server/config
import server/saved_state
import ./bookmarks { Bookmarks, database }
import ./requests { Library }
import ./sessions { Sessions }
import ./shelf
import ./wire

pub data Options {
  listen: net.Address,  // the UDP address that listeners write to
  books: cli.File,      // the folder of books
}

pub Options is cli.Cli

data Datagram { sender: net.Peer, bytes: List<u8> }

type SocketFailed {}

// Serves until the process is told to stop, and returns the exit code.
pub fn run(options: Options) -> u8 {
  system.private_file_modes()  // so that this machine's other users can't read the bookmarks
  library = Library {
    students: config.tokens_from_env("STUDENTS"),
    books: shelf.load(options.books.path()),
  }

  with saved_state.Store = database.open() {
    with Bookmarks = bookmarks.load() {
      database.upkeep().run(() => serve_and_save(library, options.listen))
    }
  }
}

// The store blocks its core while it compacts itself or recovers from a failure. So it has the
// first core, and requests are answered on a second.
fn serve_and_save(library: Library, address: net.Address) -> u8 {
  _serving = serving.begin()
  tasks.cancel_when(
    () => cores.each(2, core => {
      if core == 1 { serve(library, address) }
    }),
    bookmarks.keep_saving,
  ) catch SocketFailed(_) {
    bookmarks.save()
    return io.report(1, "the socket failed")
  }

  bookmarks.save()
  0
}

fn serve(library: Library, address: net.Address) {
  // A call on the disk, or a wait for the store's lock, would hold up every task of this core.
  claim never uses files
  claim never uses saved_state.Store

  socket = net.listen_udp(address.host, address.port)
  port = LocalPort.of_socket(socket) else panic("an open UDP socket has a port")
  Console.line("listening on {address.line_with_port(port)}")

  with Sessions = sessions.new() {
    was_told_to_stop = tasks.cancel_when(
      () => answer_datagrams(library, socket),
      () => { _ = Signal.wait_for_term() },
    )
    if not was_told_to_stop { fail SocketFailed {} }
  }
}

// Returns true if it was canceled, and false if the socket failed.
fn answer_datagrams(library: Library, socket: net.Socket) -> Bool {
  tasks.workers<Datagram>(
    limits: tasks.request_limits,
    () => next_datagram(socket),
    datagram => answer_datagram(library, socket, datagram),
  )
  tasks.is_canceled()
}

fn next_datagram(socket: net.Socket) -> tasks.Next<Datagram> {
  var bytes = List<u8>()
  match Udp.receive(socket, edit bytes, wire.max_datagram_size) {
    :ok(_, sender) => :ok(Datagram { sender, bytes })
    :refused | :timed_out => :not_yet
    :closed | :canceled | :malformed => :done
  }
}

fn answer_datagram(library: Library, socket: net.Socket, datagram: Datagram) {
  // Only the sender gets anything, and just the bytes of the replies to its request.
  claim before Udp.reply(_, peer, bytes) {
    peer == datagram.sender
      and last requests.answer returned replies
      and any reply in replies { bytes == reply.encode() }
  }

  claim before requests.answer(_, sender, request) {
    datagram.sender.endpoint() == sender and wire.decode_request(datagram.bytes) == request
  }

  request = wire.decode_request(datagram.bytes) else return
  sender = datagram.sender.endpoint() else panic("a UDP sender has an address")
  for reply in requests.answer(library, sender, request) {
    // A reply that can't be sent is like one that's lost, and the listener will ask again.
    _ = Udp.reply(socket, datagram.sender, reply.encode())
  }
}
