// The tab's evening, and the seed that deals its calls and cards. Both are saved as they change.
import storage
import ./rules/band { Band }
import ./rules/call { Exchange }
import ./rules/deal/deal
import ./rules/diary { Diary, diary_of }
import ./rules/evening { Evening }
import ./rules/songbook { Songbook }
import ./rules/word { Pair }

// `on.replace` runs when this takes up an evening that another of the tab's pages has saved.
pub helper saved_evening(book: Songbook, on.replace) {
  live saved = storage.slot<Diary?>("evening", none, area: :session, on.outside_change: catch_up())

  // Replaying a diary judges every exchange again, which is too slow to do after each move.
  pub var seed = @saved.value?.seed else new_seed()
  pub var evening = @saved.value?.replay(book) else new_evening(:village)

  task save {
    restart on @evening, @seed

    @saved.set(diary_of(@evening, @seed))
  }

  // Back or Forward can wake this page after another in its tab has played on. If the browser hides
  // those saves from it, old_pages.stet keeps it from being woken at all.
  fn catch_up() {
    diary = @saved.value else return
    @evening = diary.replay(book) else return
    @seed = diary.seed
    on.replace()
  }

  fn new_evening(band: Band) -> Evening { Evening(band, deal.calls(@seed, band, book)) }

  pub fn begin(band: Band) {
    @seed = new_seed()
    @evening = new_evening(band)
  }

  pub fn answer(pair: Pair) -> Exchange { @evening.answer(pair, book) }
  pub fn pass(count: Size) { @evening.pass(count) }
  pub fn add_lead(exchange: Exchange) { @evening.add_lead(exchange) }
  pub fn call_in_big_band() { @evening.call_in_big_band() }
}

pub fn new_seed() -> u32 { u32(Random.below(1_000_000_000)) }
