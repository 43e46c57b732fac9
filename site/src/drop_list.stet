// Saves and clears "Your drops", and keeps it right as other tabs do the same. The clerk works out
// what the list should hold, and this file does the reading and writing.
import json
import page
import storage
import ./clerk { Clerk }
import ./drop { Drop }
import ./ledger { Ledger }

const key = "peg-boards.drops"

var clerk = Clerk()

// This tab's drops since the page was loaded, cleared or not.
var own_drops = List<Drop>()

// Whether storage had a list when this tab last looked, to tell if another tab has removed it.
var was_saved = is_saved()

live slot = storage.slot(key, Ledger(), on.outside_change: hear_other_tab())

// A slot that couldn't save doesn't tell of the other tabs.
live other_tabs = storage.watch(key, on.outside_change: if @slot.has_failed { hear_other_tab() })

pub live ledger = @slot.value
pub live clearing_id = @slot.value.clearing_id

// This takes all of the tab's drops so far, and saves those that the list lacks.
pub fn save(take own_drops: List<Drop>) {
  @own_drops = own_drops
  file_own_drops()
}

fn file_own_drops() {
  (before, drops) = (@clerk, @own_drops)
  @clerk = @slot.change(it => {
    var after = before
    after.file(edit it, drops)
    after
  })

  @was_saved = is_saved()
}

// Another tab may have cleared the list. Or it may have saved in the same instant as this one, and
// overwritten its drops, since storage has no lock.
fn hear_other_tab() {
  is_removed = @was_saved and not is_saved()
  @was_saved = is_saved()
  if is_removed { @clerk.count_all_as_cleared() }
  was_replaced = @slot.has_failed and take_up_clearing(is_removed)
  if was_replaced or @clerk.is_behind(@ledger, @own_drops) { file_own_drops() }
}

// A slot that couldn't save keeps its own list, which mustn't outlast another tab's clearing. This
// replaces it with what's saved, or returns false if there has been no clearing.
fn take_up_clearing(is_removed: Bool) -> Bool {
  theirs = read_saved()
  is_cleared = is_removed or (theirs is some(newest) and newest.clearing_id != @clearing_id)
  if is_cleared { @slot.set(theirs else Ledger()) }
  is_cleared
}

pub fn clear() {
  // Other tabs save as soon as they hear of the clearing, so all the room is made before it.
  remove_lists_set_aside()
  var emptied = read_saved() else copy @ledger
  @clerk.clear(edit emptied, page.uuid())
  save_emptied(emptied)

  // That save may itself have set aside the list that it replaced.
  remove_lists_set_aside()
  file_own_drops()
}

// A full browser may refuse a write, so each of these three ways asks less of it than the last.
fn save_emptied(emptied: Ledger) {
  // With this tab's unsaved drops, so that they count in their challenges before any other tab's.
  var with_unsaved = copy emptied
  with_unsaved.count_cleared(@own_drops)
  if try_to_save(with_unsaved) { return }

  // Without them, which is shorter than the list that it replaces.
  if try_to_save(emptied) { return }

  // By removing that list first, unless that would give a challenge its drops back.
  if emptied.cleared.drops.is_empty() {
    _ = Storage.set(:local, key, none)
    @slot.set(emptied)
  }
}

fn try_to_save(list: Ledger) -> Bool {
  @slot.set(list)
  not @slot.has_failed
}

// If the slot couldn't read all of a list, it copies that to one of these keys as it saves over it.
fn remove_lists_set_aside() {
  for suffix in ["unread", "replaced"] { _ = Storage.set(:local, "{key}.{suffix}", none) }
}

fn is_saved() -> Bool { Storage.keys(:local).has(key) }

fn read_saved() -> Ledger? { json.try_decode<Ledger>(try Storage.get(:local, key)) }
