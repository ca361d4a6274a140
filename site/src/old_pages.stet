// The pages that a browser keeps for Back and Forward. A kept page remembers an older game, and
// there are two guards against its coming back that way.
//
// A page that's woken takes up what the tab has saved since. Each slot does that by itself, which
// is all that draft.stet and playback.stet need, and tonight.stet replays the evening from its
// slot.
//
// But after a visit to another site, Chromium can give the next page its own copy of the tab's
// storage, which a kept page never sees, even if it reloads. So this file has the browser drop its
// kept pages. Back then loads a new one, which reads the latest saves.
import browser

// It's a port, so that a page test doesn't need a real browser.
pub port OldPages {
  drop_all()
}

// The browser drops a kept page that's sent a message. So each page sends one, and then listens.
pub data Broadcast {}

pub Broadcast is OldPages {
  fn drop_all(self) { send_and_listen() }
}

action send_and_listen() {
  skip if running

  channel = BroadcastChannel("saucer")
  channel.post_message("opened")
  loop { _ = await channel.next_message() }
}
