// The Unix socket by which other programs report faults. A client sends one FAULT line. Once the
// fault is on the disk, it gets back "recorded" and the incident's name.
import conns { Conns }
import error
import net
import streams
import system
import tasks
import ./faults { Report }
import ./incidents
import ./lines { Splitter }

const patience = 30s

fn socket_in(top: Path) -> Path { "{top}/socket" }

pub type Control {
  listener: net.Conn?,
  connections: Conns<Int>,
  next_id: Int = 0,
  unfinished: Map<Int, Splitter> = Map(),  // the clients that haven't sent a whole line yet
  unanswered: List<Int> = [],
}

// Recording matters more than the socket, so it goes ahead without one.
pub fn Control.listen(top: Path) -> Control {
  listener: net.Conn? = net.listen_at(socket_in(top)) catch e {
    Log.line("faults can only be reported on standard input: {e}")
    none
  }

  limits = conns.Limits {
    max_unsent_bytes: 4096,
    max_connections: 64,
    idle_timeout: patience,
    write_timeout: patience,
  }

  Control { listener, connections: Conns<Int>.new(limits) }
}

// Waits for a client to do something. Canceling it loses nothing.
pub fn Control.wait(edit self) {
  match @listener {
    some(listener) => @connections.wait_and_accept([listener.id()])
    none => { _ = tasks.sleep(forever) }
  }
}

// Returns the reports that have arrived. Their senders wait for `answer`.
pub fn Control.take_reports(edit self) -> List<Report> {
  var reports = List<Report>()
  while @connections.next() is some(event) {
    match take event {
      :accepted(connection, _) => @accept(connection)
      :data(id, piece) => if @receive(id, piece) is some(report) { reports.push(report) }
      :read_closed(id) => if @unfinished.has(id) { @connections.close(id) }
      :closed(id, _) => { _ = @unfinished.swap_remove(id) }
      :writable(_) => {}
    }
  }

  reports
}

fn Control.accept(edit self, take connection: net.Conn) {
  @next_id += 1
  if @connections.add(@next_id, connection) { @unfinished[@next_id] = Splitter.new() }
}

fn Control.receive(edit self, id: Int, piece: [u8]) -> Report? {
  edit splitter = @unfinished.get(id) else return none
  whole = splitter.add(piece)
  if whole.is_empty() { return none }
  _ = @unfinished.swap_remove(id)
  report = Report.parse(whole.cut('\n').0)
  if report is none { @reply(id, "expected a FAULT line") } else { @unanswered.push(id) }
  report
}

// Tells the senders which incident their faults were saved in, or that they weren't saved.
pub fn Control.answer(edit self, saved_in: Moment?) {
  for id in replace(edit @unanswered, []) {
    @reply(id, match saved_in {
      some(opened) => "recorded {incidents.name(opened)}"
      none => "the disk is full, so the fault will be saved only once there's room"
    })
  }
}

fn Control.reply(edit self, id: Int, line: Str) {
  _ = @connections.send(id, "{line}\n")  // A client that has gone needs no reply.
  @connections.close(id)
}

// Gives the last replies a moment to go out.
pub fn Control.finish(take self) {
  for id, _ in @unfinished { @connections.abort(id) }
  tasks.limit_waits(1s, () => {
    while not @connections.is_empty() and not tasks.is_canceled() {
      @connections.wait()
      while @connections.next() is not none {}
    }
  })
}

// Reports a fault to the recorder that's using `top`, and returns the name of its incident.
pub fn send(top: Path, report: Report) -> Text {
  connection = net.connect_at(socket_in(top)) catch e {
    fail error.other("can't reach a recorder in {top.display()}: {e}")
  }

  var reply = streams.LineReader.new(4096)
  is_answered = tasks.limit_waits(patience, () => {
    connection.add("FAULT {report.severity.name} {report.message.replace("\n", " ")}\n")
    connection.next_line(edit reply)
  })

  error.check(is_answered, "the recorder stopped before it confirmed the fault")
  line = reply.line().utf8_lossy()
  copy (line.strip_prefix("recorded ") else fail error.other(system.unquoted_line(line)))
}
