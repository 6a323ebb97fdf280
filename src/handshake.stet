// The only way in which working painters hear from each other.
//
// Each pair of neighbors shares a link, which has its own lock and holds one message. A handshake
// is two messages: the painter ahead leaves their trail, and the painter behind answers with the
// panel. Each is moved in and out, so the lock is only held for a few words to be written.
import tasks
import ./stint { Panel, Trail }

const doorbells = tasks.Notify.new()

// It's provided by a List of Links, and an operation's first argument picks one.
pub port Links {
  put_trail(link: Int, take trail: Trail)
  take_trail(link: Int) -> Trail?
  put_panel(link: Int, take panel: Panel)
  take_panel(link: Int) -> Panel?
}

pub locked type Link { trail: Trail? = none, panel: Panel? = none }

pub fn new_links(count: Size) -> List<Link> { List.filled_by(count, _ => Link {}) }

pub Link is Links {
  fn put_trail(edit self, _link: Int, take trail: Trail) {
    claim @trail == trail and @panel is none

    @expect_empty()
    @trail = trail
  }

  fn take_trail(edit self, _link: Int) -> Trail? {
    claim result == old @trail and @trail is none and @panel == old @panel

    @trail.take()
  }

  fn put_panel(edit self, _link: Int, take panel: Panel) {
    claim @panel == old panel and @trail is none

    @expect_empty()
    @panel = panel
  }

  fn take_panel(edit self, _link: Int) -> Panel? {
    claim result == old @panel and @panel is none and @trail == old @trail

    @panel.take()
  }
}

fn Link.expect_empty(self) {
  if @trail is not none or @panel is not none { panic("neighbors take turns on a link") }
}

// The painter beside one in a lineup, and the link that the two share.
pub data Neighbor { painter: Int, link: Int }

pub fn Neighbor.receive_trail(self) -> Trail? { Links.take_trail(@link) }

pub fn Neighbor.receive_panel(self) -> Panel? { Links.take_panel(@link) }

// Sends one thread's messages. Waking a thread costs far more than a message does, so it only notes
// who has mail, and `poll_until` wakes each of them once.
pub type Outbox { has_mail: List<Bool> }

pub fn Outbox.new(crew_size: Size) -> Outbox { Outbox { has_mail: List.filled(crew_size, false) } }

pub fn Outbox.send_trail(edit self, to: Neighbor, take trail: Trail) {
  Links.put_trail(to.link, trail)
  @has_mail[to.painter] = true
}

pub fn Outbox.send_panel(edit self, to: Neighbor, take panel: Panel) {
  Links.put_panel(to.link, panel)
  @has_mail[to.painter] = true
}

fn Outbox.wake_recipients(edit self) {
  for painter, edit has_mail in @has_mail {
    if replace(edit has_mail, false) { doorbells.derive(painter).wake_all() }
  }
}

// Calls `poll` now, and again whenever this painter gets mail, until it returns true. Each call has
// to do all that it can, since the thread then sleeps.
pub fn poll_until(painter: Int, crew_size: Size, poll: nonblocking fn(edit Outbox) -> Bool) {
  var outbox = Outbox.new(crew_size)
  has_finished = doorbells.derive(painter).wait_until(forever, () => {
    is_done = poll(edit outbox)
    outbox.wake_recipients()
    is_done
  })

  if not has_finished { panic("nothing cancels a painter") }
}
