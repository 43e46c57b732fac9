// Keeps a slot's value so that no tab's save loses another's. Storage has no lock, and a tab that's
// busy, as it is while it loads, writes over saves that it hasn't heard of. So each tab remembers
// all that it has seen, and puts back whatever has gone missing or had no room.
import browser
import json { Json }
import storage
import ./drop_list
import ./merging { Merged }

// `key` is the slot's own.
pub helper merged_slot<T: Merged + Json + Equal + Copy + Owned>(slot: storage.slot<T>, key: Str) {
  pub var value: T = slot.value
  live other_tabs = storage.watch(key, on.outside_change: put_back())

  pub fn change(make_change: fn(edit T)) {
    catch_up()
    make_change(edit @value)
    slot.set(@value)
  }

  fn put_back() {
    catch_up()
    if slot.has_failed or @value != slot.value { slot.set(@value) }
  }

  // Makes one value of this tab's and what's saved.
  fn catch_up() {
    text = Storage.get(:local, key)

    // A slot that couldn't save no longer reads what other tabs save.
    if slot.has_failed {
      @value.merge(json.try_decode<T>(text else return) else return)
      return
    }

    slot.read_again()
    if @value == slot.value { return }
    seen = replace(edit @value, slot.value)
    if as_saved_here<T>(text) is not none { @value.merge(seen) }
  }

  // Clearing "Your drops" makes room for whatever couldn't be saved.
  task save_after_clearing {
    restart on drop_list.clearing_id

    put_back()
  }

  // The tab whose save this one overwrote may have been closed since, but its event has the text.
  task hear_overwritten_saves {
    window.on_storage(
      event => if event.key == key and as_saved_here<T>(event.new_value) is some(theirs) {
        @value.merge(theirs)
        put_back()
      }
    )
    await until false
  }
}

// What has been removed, damaged or saved in another form wasn't lost in a race, and is left so.
fn as_saved_here<T: Json + Copy + Owned>(text: Text?) -> T? {
  value = try json.try_decode<T>(try text)
  if json.encode(value) == text { value } else { none }
}
