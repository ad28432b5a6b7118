// The connections of the timekeeper and the judges. Nothing here waits for one peer in particular,
// so none can hold up another.
import conns { Conns }
import net
import streams { LineReader }
import system
import tasks
import ./heat { Answer, Card, Lineup }
import ./protocol { Mistake, Request, Role }

const max_line_bytes = 4096
const max_peers = 256
const max_peers_per_feed = 8
const max_closing = 128
const time_to_say_goodbye = 5s

// A judge may rightly be silent for a whole heat, so there's no idle timeout.
const limits = conns.Limits {
  max_unsent_bytes: 4 << 20,
  max_connections: 2 * max_peers,  // more than the peers and those closing, so nobody has to queue
  idle_timeout: forever,
  write_timeout: 1m,
}

type Peer {
  role: Role? = none,  // until its greeting
  unread: List<u8> = [],
  lines: LineReader,
  has_ended: Bool = false,
}

pub type Feeds {
  lineup: Lineup,
  listener: net.Conn?,  // none if this run couldn't listen
  connections: Conns<Int>,
  peers: Map<Int, Peer> = Map(),  // in the order that they connected
  closing: List<Int> = [],  // those that we've ended and that may not have gone yet, oldest first
  next_id: Int = 0,
}

pub fn Feeds.new(take listener: net.Conn?, lineup: Lineup) -> Feeds {
  Feeds { lineup, listener, connections: Conns<Int>.new(limits) }
}

// Sends what's queued, until there's news from some peer or the time is up.
pub fn Feeds.wait(edit self, limit: Duration) {
  tasks.limit_waits(limit, () => match @listener {
    some(listener) => @connections.wait_and_accept([listener.id()])
    none => @connections.wait()
  })

  while @connections.next() is some(event) {
    match take event {
      :accepted(connection, _) => @admit(take connection)
      :data(id, bytes) => if edit @peers.get(id) is some(peer) { peer.unread.extend(bytes) }
      :read_closed(id) | :closed(id, _) => if edit @peers.get(id) is some(peer) {
        peer.has_ended = true
      }
      :writable(_) => {}
    }
  }
}

fn Feeds.admit(edit self, take connection: net.Conn) {
  // A closed connection keeps its place until its peer hangs up too, or seconds have passed.
  @closing.retain(id => @connections.has(id))
  while @closing.size > max_closing { @connections.abort(@closing.remove(0)) }

  if @peers.size >= max_peers { @make_room() }
  @next_id += 1
  if @connections.add(@next_id, connection) {
    @peers[@next_id] = Peer { lines: LineReader.new_fail_fast(max_line_bytes) }
  }
}

// Drops the oldest connection of whoever has the most, so that a feed that leaks connections can't
// lock the others out.
fn Feeds.make_room(edit self) {
  var counts = Map<Role?, Int>()
  for _, peer in @peers { counts.increment(peer.role) }
  ids = @peers.keys()
  @drop(ids.min_by(id => (-counts[@peers[id].role], id)) else panic("there are peers"))
}

// Drops the oldest of a feed's other connections if this one makes too many. Each connection gets a
// turn in every round, so a flood on many of them would hold up the other feeds.
fn Feeds.make_room_in_feed(edit self, role: Role, newcomer: Int) {
  others = @peers.filter_map((id, peer) => {
    if id != newcomer and peer.role == role and not peer.has_ended { id } else { none }
  })

  if others.size >= max_peers_per_feed { @drop(others[0]) }
}

fn Feeds.drop(edit self, dropped: Int) {
  @connections.abort(dropped)
  @peers.retain((id, _) => id != dropped)
}

// Passes each request that has arrived to `respond`. The replies are only queued, and none leaves
// before the next `wait` or `finish`. Older connections go first, so that the horn can't overtake a
// wave when the timekeeper reconnects between them.
pub fn Feeds.answer(edit self, respond: fn(Request) -> Answer) {
  for id in @peers.keys() {
    edit peer = @peers.get(id) else continue  // It has been dropped in this round.
    was_stranger = peer.role is none
    replies = peer.answer(@lineup, respond)
    if not replies.is_empty() { send(edit @connections, id, replies) }
    if peer.has_ended {
      @connections.close(id)
      @closing.push(id)
    }

    if was_stranger and peer.role is some(role) { @make_room_in_feed(role, id) }
  }

  @peers.retain((_, peer) => not peer.has_ended)
}

fn Peer.answer(edit self, lineup: Lineup, respond: fn(Request) -> Answer) -> Text {
  var replies = ""
  loop {
    reply = @answer_next_line(lineup, respond) catch Mistake(mistake) {
      replies.add(mistake.line(lineup))

      // A stranger gets no second try, or a web page could post a heat's lines to this port.
      if @role is not none and mistake is not :too_long { continue }
      @has_ended = true
      break
    }

    replies.add(reply else break)
  }

  replies
}

// Returns none if no more lines have arrived.
fn Peer.answer_next_line(edit self, lineup: Lineup, respond: fn(Request) -> Answer) -> Text? {
  // No request is read from a peer until its greeting has been accepted for this heat.
  claim if old @role is none { protocol.read_request never called }
  claim @role == old @role
    or (last protocol.read_greeting(_, expected) returned role
      and expected == lineup
      and @role == role)

  has_line = @lines.next_from_buffer(edit @unread, @has_ended) catch _ { fail Mistake.too_long }
  if not has_line { return none }

  // A connection that broke partway through "7.5" mustn't score a 7.
  if not @lines.line_with_ending().ends_with("\n") { fail Mistake.unfinished }
  line = @lines.line()
  if line.trim().is_empty() { return "" }
  if @role is some(role) {
    return protocol.answer_line(respond(protocol.read_request(role, line)))
  }

  @role = protocol.read_greeting(line, lineup)
  protocol.answer_line(:recorded)
}

// Queues a reminder on each connection that the card's judge has, if any.
pub fn Feeds.remind(edit self, card: Card) {
  for id, peer in @peers {
    if peer.role is some(:judge(judge)) and judge == card.judge {
      send(edit @connections, id, protocol.reminder_line(card.wave))
    }
  }
}

// A peer that has fallen too far behind is cut off. It can connect again.
fn send(edit connections: Conns<Int>, id: Int, text: Str) {
  if connections.send(id, text) is :full { connections.abort(id) }
}

// Sends the last words to every feed, and gives the feeds a while to take them and hang up.
pub fn Feeds.finish(edit self, last_words: Str) {
  for id, peer in @peers {
    if peer.role is not none {
      // A peer that was cut off now couldn't connect again, and nothing more will be queued.
      @connections.set_max_unsent(id, system.no_limit)
      send(edit @connections, id, last_words)
      @closing.push(id)
    }

    // `close` lets go after 2 s, and a later line would get a reset, which loses what's unread.
    @connections.shutdown(id)
  }

  tasks.limit_waits(time_to_say_goodbye, () => {
    while @closing.any(id => @connections.has(id)) and not tasks.is_canceled() {
      @connections.wait()
      while @connections.next() is not none {}
    }
  })
}
