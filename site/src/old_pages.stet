// The pages that a browser keeps for Back and Forward. After a visit to another site, Chromium can
// give the next page its own copy of the tab's storage, which a kept page never sees, even if it
// reloads. Once that page has been dropped, Back loads a new one, which reads the latest saves.
import browser

// It's a port, so that a page test doesn't need a real browser.
pub port OldPages {
  drop_all()
}

// The browser drops a kept page that's sent a message. So each page sends one, and then listens.
pub data Broadcast {}

pub Broadcast is OldPages {
  fn drop_all(self) { send_and_listen() }
}

action send_and_listen() {
  skip if running

  channel = BroadcastChannel("saucer")
  channel.post_message("opened")
  loop { _ = await channel.next_message() }
}
