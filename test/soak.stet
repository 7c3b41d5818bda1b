// Soaks a server's heap of about a million live objects, and prints each report. It runs once with
// every assertion holding and once with a leak, or just the run that's named by an argument. The
// times go to standard error.
import crc
import heapcheck { Field, Object, ObjectHeap, Type }
import random { Rng }
import ./shared/helpers { verify }

const pool_count = 200
const pool_size = 1000
const session_count = pool_count * pool_size
const history_size = 3
const string_count = 50_000
const round_count = 50
const closed_per_round = session_count / 10
const closed_per_leak = 1000

data Types { pool: Type, session: Type, buffer: Type, entry: Type, listener: Type }

data Fields {
  pool: Field,
  buffer: Field,
  history: Field,
  user: Field,
  next_entry: Field,
  page: Field,
  next_listener: Field,
  session: Field,
}

data Server {
  heap: ObjectHeap,
  types: Types,
  fields: Fields,
  rng: Rng = random.new(1),
  strings: List<Object> = [],
  pools: List<Object> = [],
}

fn Server.new() -> Server {
  var heap = ObjectHeap.new()
  types = Types {
    pool: heap.define_type("Pool", []),
    session: heap.define_type("Session", ["pool", "buffer", "history", "user"]),
    buffer: heap.define_type("Buffer", []),
    entry: heap.define_type("Entry", ["next", "page"]),
    listener: heap.define_type("Listener", ["next", "session"]),
  }

  fields = Fields {
    pool: heap.field(types.session, "pool"),
    buffer: heap.field(types.session, "buffer"),
    history: heap.field(types.session, "history"),
    user: heap.field(types.session, "user"),
    next_entry: heap.field(types.entry, "next"),
    page: heap.field(types.entry, "page"),
    next_listener: heap.field(types.listener, "next"),
    session: heap.field(types.listener, "session"),
  }

  Server { heap, types, fields }
}

fn Server.fill(edit self) {
  string_type = @heap.define_type("String", [])
  strings = @heap.allocate(@heap.define_type("Table", []), items: string_count)
  @heap.set_root("strings", strings)
  for index in 0..string_count {
    @strings.push(@heap.allocate(string_type))
    @heap.set_item(strings, index, @strings[index])
  }

  @heap.assert_at_most(session_count, of: @types.session)
  for number in 0..pool_count {
    pool = @heap.allocate(@types.pool, items: pool_size)
    @heap.set_root("pool{number}", pool)
    @pools.push(pool)
    for index in 0..pool_size { @open_session(pool, index) }
  }
}

fn Server.any_string(edit self) -> Object { @strings[@rng.below(string_count)] }

fn Server.open_session(edit self, pool: Object, index: Int) {
  session = @heap.allocate(@types.session)
  @heap.set_item(pool, index, session)
  @heap.set(session, @fields.pool, pool)
  @heap.set(session, @fields.user, @any_string())
  @heap.assert_owned(session, owner: pool)

  buffer = @heap.allocate(@types.buffer)
  @heap.set(session, @fields.buffer, buffer)
  @heap.assert_unshared(buffer)

  var history: Object? = none
  for _ in 0..history_size {
    entry = @heap.allocate(@types.entry)
    @heap.set(entry, @fields.next_entry, history)
    @heap.set(entry, @fields.page, @any_string())
    @heap.assert_owned(entry, owner: session)
    history = entry
  }

  @heap.set(session, @fields.history, history)
}

// Returns the session that was closed.
fn Server.replace_session(edit self, place: Int) -> Object {
  pool = @pools[place / pool_size]
  closed = @heap.item(pool, place % pool_size) else panic("every pool is full")
  @open_session(pool, place % pool_size)
  @heap.assert_dead(closed)
  closed
}

fn Server.add_listener(edit self, session: Object) {
  listener = @heap.allocate(@types.listener)
  @heap.set(listener, @fields.session, session)
  @heap.set(listener, @fields.next_listener, @heap.root("listeners"))
  @heap.set_root("listeners", listener)
}

// The checksum is of all the reports that the run prints. It notices any change to an answer, so
// one that's meant needs a new checksum.
table Run | checksum: u32 {
  holding | 0x0400_b98d
  leaking | 0x1a6e_aedc
}

data DifferentReports { run: Run }

fn soak(run: Run) {
  var server = Server.new(), places = List.filled_by(session_count, place => u32(place))
  start = Clock.monotonic()
  server.fill()

  var leaked = 0, collecting = 0s, checksum: u32 = 0
  for round in 1..=round_count {
    for closed_count in 0..closed_per_round {
      places.swap(closed_count, server.rng.between(closed_count, session_count - 1))
      closed = server.replace_session(places[closed_count])
      if run is :leaking and closed_count % closed_per_leak == 0 {
        server.add_listener(closed)
        leaked += 1
      }
    }

    collection_start = Clock.monotonic()
    report = server.heap.collect()
    collecting += Clock.monotonic() - collection_start
    text = "Round {round}: {report}"
    Console.print(text)
    checksum = crc.crc32(checksum, "{text}\n")

    // A leaked session is neither dead nor owned, and any leak breaks the limit.
    live = 1 + string_count + pool_count + (session_count + leaked) * (2 + history_size) + leaked
    failed = 2 * leaked + min(leaked, 1)
    verify(report.live_count == live and report.failures.size == failed, "round {round}")
  }

  Log.line("{run}: {(Clock.monotonic() - start).ms()} ms, of which {collecting.ms()} collecting")
  if checksum != run.checksum { fail DifferentReports { run } }
}

fn main() {
  for run in Run.all {
    if Env.args() is not [name] or name == run.name { soak(run) }
  }
}
