// Keeps the diary in the browser's storage, which can be full, and which other tabs write too.
import storage
import ./diary { Date, Diary, Entry }

type Change = pick | start_over

// What has become of this tab's latest change to the diary.
type Fate =
  // It was saved, or there hasn't been one.
  | saved
  // It couldn't be saved, so the tab plays on in this diary until a save works in any tab.
  | held(change: Change, diary: Diary)
  // It couldn't be saved, and then another tab saved a diary, which stands.
  | dropped(change: Change)

// `on.outside_change` runs when the browser says that another tab has changed the storage. It never
// runs inside one of the functions here.
pub helper diary_keeper(on.outside_change) {
  // This stands in while the storage has no diary that can be read.
  var blank = new_diary()

  // A slot whose save has failed stops hearing other tabs. So one slot only reads the diary, and
  // another only writes it.
  live reader = storage.slot("diary", @blank, on.outside_change: hear_reader())
  live writer = storage.slot("diary", @blank, shows_notice: false)

  var latest = Fate.saved
  pub live diary = if @latest is :held(_, held) { held } else { @reader.value }

  // A dropped pick's result can stay on show, and it still wasn't saved. A dropped Start over
  // leaves nothing to speak of.
  pub live is_pick_unsaved = @latest is :held(:pick, _) | :dropped(:pick)
  pub live is_start_over_unsaved = @latest is :held(:start_over, _)

  // A diary that couldn't be read as the page opened is news until it's dismissed or replaced.
  var is_loss_news = @reader.is_unreadable
  pub live has_lost_diary = @is_loss_news and @reader.is_unreadable

  // The reader reports each new value in the same way, even one that this tab has asked it for.
  var is_asking = false

  pub fn dismiss_loss() { @is_loss_news = false }

  // `date` has to be the diary's next afternoon.
  pub fn record(date: Date, entry: Entry) {
    var longer = @diary
    if not longer.record(date, entry) { panic("only a diary's next afternoon can be played") }
    save(:pick, longer)
  }

  pub fn start_over() { save(:start_over, new_diary()) }

  // Takes in any save that this tab has missed, as a frozen one does.
  pub fn read_again() {
    @is_asking = true
    @reader.read_again()
    @is_asking = false
  }

  fn save(change: Change, take changed: Diary) {
    @writer.set(changed)

    // This comes first, so that no save from before this change can drop it.
    read_again()
    @latest = if @writer.has_failed { :held(change, changed) } else { :saved }
  }

  fn hear_reader() {
    // Clearing the storage, as someone might to make room, isn't a save.
    if @reader.found is not none and @latest is :held(change, _) { @latest = :dropped(change) }
    if not @is_asking { on.outside_change() }
  }
}

fn new_diary() -> Diary { Diary { seed: u32(Random.below(1 << 32)) } }
