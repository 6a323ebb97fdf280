// The only way in which working painters hear from each other.
//
// Each pair of neighbors shares a link, which has its own lock and holds one message. A handshake
// is two messages: the painter ahead leaves their trail, and the painter behind answers with the
// panel. Each is moved in and out, so the lock is only held for a few words to be written.
import tasks
import ./stint { Panel, Trail }

const link_changed = tasks.Notify.new()

// It's provided by a List of Links, and an operation's first argument picks one.
pub port Links {
  put_trail(link: Int, take trail: Trail)
  take_trail(link: Int) -> Trail?
  put_panel(link: Int, take panel: Panel)
  take_panel(link: Int) -> Panel?
}

pub locked type Link { trail: Trail? = none, panel: Panel? = none }

pub fn new_links(count: Size) -> List<Link> { List.filled_by(count, _ => Link {}) }

pub Link is Links {
  fn put_trail(edit self, link: Int, take trail: Trail) {
    @expect_empty()
    @trail = trail
    link_changed.derive(link).wake_all()
  }

  fn take_trail(edit self, _link: Int) -> Trail? { @trail.take() }

  fn put_panel(edit self, link: Int, take panel: Panel) {
    @expect_empty()
    @panel = panel
    link_changed.derive(link).wake_all()
  }

  fn take_panel(edit self, _link: Int) -> Panel? { @panel.take() }
}

fn Link.expect_empty(self) {
  if @trail is not none or @panel is not none { panic("neighbors take turns on a link") }
}

// The handshake as the painter ahead makes it: says where they've been, and waits for the panel.
pub fn take_over(link: Int, take last: Trail) -> Panel {
  Links.put_trail(link, last)
  wait_on(link, () => Links.take_panel(link))
}

// The handshake as the painter behind makes it: waits for the trail of the painter ahead, lets
// `work` paint the panel until the two meet, and hands it over.
pub fn hand_over(link: Int, take panel: Panel, work: fn(edit Panel, Trail) -> Trail) -> Trail {
  ahead = wait_on(link, () => Links.take_trail(link))
  trail = work(edit panel, ahead)
  Links.put_panel(link, panel)
  trail
}

fn wait_on<T: Owned>(link: Int, receive: nonblocking fn() -> T?) -> T {
  match take link_changed.derive(link).wait_for_item(receive) {
    :ok(message) => message
    :not_yet | :done => panic("nothing cancels a painter")
  }
}
