// The Unix socket by which other programs report faults. A client sends one FAULT line. Once the
// fault is on the disk, it gets back "recorded" and the incident's name.
//
// `collect` sends "REMOVE NAME LOG_SIZE PIN_COUNT DEADLINE", and gets back "removed", "kept" or the
// reason for a failure. Only the recorder can remove an incident with no fault coming in between.
import conns { Conns }
import error
import io
import net
import streams
import system
import tasks
import ./disk/store { Mark }
import ./faults { Report }
import ./incidents
import ./lines { Splitter }
import ./timeline { since_boot }

const patience = 30s

// A recorder that was held up mustn't remove an incident after `collect` has said that it stays.
// This leaves it some of the client's patience in which to do the work.
const removal_lifetime = 20s

// The deadline is a time since boot.
data Removal { opened: Moment, mark: Mark, deadline: Duration }

fn Removal.line(self) -> Text {
  "REMOVE {incidents.name(@opened)} {@mark.log_size} {@mark.pin_count} {@deadline.ms()}"
}

fn Removal.parse(line: [u8]) -> Removal? {
  ["REMOVE", name, log_size, pin_count, deadline] =
    (try line.utf8()).words().list() else return none
  Removal {
    opened: try incidents.opened_from_name(name),
    mark: Mark { log_size: try log_size.to_int(), pin_count: try pin_count.to_int() },
    deadline: Duration.from_ms(try deadline.to_int()),
  }
}

fn socket_in(top: Path) -> Path { "{top}/socket" }

pub type Control {
  listener: net.Conn?,
  connections: Conns<Int>,
  next_id: Int = 0,
  unfinished: Map<Int, Splitter> = Map(),  // the clients that haven't sent a whole line yet
  unanswered: List<Int> = [],
  removals: Map<Int, Removal> = Map(),  // by the client that's waiting for each
}

// Recording matters more than the socket, so it goes ahead without one.
pub fn Control.listen(top: Path) -> Control {
  listener: net.Conn? = net.listen_at(socket_in(top)) catch e {
    Log.line("faults can only be reported on standard input: {e}")
    none
  }

  limits = conns.Limits {
    max_unsent_bytes: 4096,
    max_connections: 64,
    idle_timeout: patience,
    write_timeout: patience,
  }

  Control { listener, connections: Conns<Int>.new(limits) }
}

// Waits for a client to do something. Canceling it loses nothing.
pub fn Control.wait(edit self) {
  match @listener {
    some(listener) => @connections.wait_and_accept([listener.id()])
    none => { _ = tasks.sleep(forever) }
  }
}

// Returns the reports that have arrived. Their senders wait for `answer`.
pub fn Control.take_reports(edit self) -> List<Report> {
  var reports = List<Report>()
  while @connections.next() is some(event) {
    match take event {
      :accepted(connection, _) => @accept(connection)
      :data(id, piece) => if @receive(id, piece) is some(report) { reports.push(report) }
      :read_closed(id) => if @unfinished.has(id) { @connections.close(id) }
      :closed(id, _) => { _ = @unfinished.swap_remove(id) }
      :writable(_) => {}
    }
  }

  reports
}

fn Control.accept(edit self, take connection: net.Conn) {
  @next_id += 1
  if @connections.add(@next_id, connection) { @unfinished[@next_id] = Splitter.new() }
}

fn Control.receive(edit self, id: Int, piece: [u8]) -> Report? {
  edit splitter = @unfinished.get(id) else return none
  whole = splitter.add(piece)
  if whole.is_empty() { return none }
  _ = @unfinished.swap_remove(id)
  line = whole.cut('\n').0
  if Removal.parse(line) is some(removal) {
    @removals[id] = removal
    return none
  }

  report = Report.parse(line)
  if report is none { @reply(id, "expected a FAULT line") } else { @unanswered.push(id) }
  report
}

// Tells the senders which incident their faults were saved in, or that they weren't saved.
pub fn Control.answer(edit self, saved_in: Moment?) {
  for id in replace(edit @unanswered, []) {
    @reply(id, match saved_in {
      some(opened) => "recorded {incidents.name(opened)}"
      none => "the disk is full, so the fault will be saved only once there's room"
    })
  }
}

// Carries out the removals that have been asked for. A failure is only the client's concern.
pub fn Control.answer_removals(edit self, remove: fn(Moment, Mark) -> Bool fails io.Error) {
  for id, removal in replace(edit @removals, Map()) {
    if since_boot() > removal.deadline {
      @reply(id, "it was too busy to answer in time")
      continue
    }

    is_removed = remove(removal.opened, removal.mark) catch e {
      @reply(id, "{e}")
      continue
    }

    @reply(id, if is_removed { "removed" } else { "kept" })
  }
}

fn Control.reply(edit self, id: Int, line: Str) {
  _ = @connections.send(id, "{line}\n")  // A client that has gone needs no reply.
  @connections.close(id)
}

// Gives the last replies a moment to go out.
pub fn Control.finish(take self) {
  for id, _ in @unfinished { @connections.abort(id) }
  tasks.limit_waits(1s, () => {
    while not @connections.is_empty() and not tasks.is_canceled() {
      @connections.wait()
      while @connections.next() is not none {}
    }
  })
}

// Reports a fault to the recorder that's using `top`, and returns the name of its incident.
pub fn send(top: Path, report: Report) -> Text {
  line = ask(top, "FAULT {report.severity.name} {report.message.replace("\n", " ")}")
    else fail error.other("the recorder stopped before it confirmed the fault")
  copy (line.strip_prefix("recorded ") else fail error.other(system.unquoted_line(line)))
}

// Has the recorder that's using `top` remove an incident. Returns false if that has changed or gone
// since it had this mark.
pub fn request_removal(top: Path, opened: Moment, mark: Mark) -> Bool {
  removal = Removal { opened, mark, deadline: since_boot() + removal_lifetime }
  line = tasks.limit_waits(patience, () => ask(top, removal.line()))
    else fail error.other("the recorder stopped before it confirmed the removal")
  if line is not "removed" | "kept" {
    fail error.other("the recorder couldn't remove it: {system.unquoted_line(line)}")
  }

  line == "removed"
}

// Returns none if the recorder hangs up without an answer.
fn ask(top: Path, request: Str) -> Text? {
  connection = net.connect_at(socket_in(top)) catch e {
    fail error.other("can't reach a recorder in {top.display()}: {e}")
  }

  var reply = streams.LineReader.new(4096)
  is_answered = tasks.limit_waits(patience, () => {
    connection.add("{request}\n")
    connection.next_line(edit reply)
  })

  if is_answered { reply.line().utf8_lossy() } else { none }
}
