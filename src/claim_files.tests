import sim
import system { FakeDisk }
import tasks
import ./samples { Trip, london_trip }

with Fs, Disk, FileInfo, FileControl = FakeDisk.new()

fn file() -> ClaimFile { open("trip.json").0 }

fn reopened_sheet() -> Sheet? { open("trip.json").1 }

fn changed_trip() -> Sheet { Sheet { ..london_trip(), advance: 5 } }

test "any draft reads back" (sheet: Sheet) {
  var claim_file = file()
  claim_file.keep_draft(sheet)
  expect reopened_sheet() == sheet and file().last_saved is none
}

test "a draft leaves the saved claim as it was" {
  var claim_file = file()
  claim_file.save(london_trip())
  claim_file.keep_draft(changed_trip())
  expect reopened_sheet() == changed_trip()
  expect file().last_saved?.sheet == london_trip()
  expect file().last_saved is some(saved)
    and saved.employer_repays == 406.83
    and saved.traveler_owes == 257.20
    and saved.due_to_traveler == 149.63
}

test "any claim is saved with its own figures, which a later draft leaves alone" (
  trip: Trip,
  draft: Trip,
) {
  var claim_file = file()
  claim_file.save(london_trip())
  sheet = trip.sheet()
  if sheet.legs.is_empty() {
    expect claim_file.save(sheet) fails SaveRefused.has_mistakes
    expect file().last_saved?.sheet == london_trip()
    return
  }

  claim_file.save(sheet)
  claim_file.keep_draft(draft.sheet())
  totals = calculations.work_out(sheet).totals
  repays = totals.allowances + totals.mileage + totals.own_receipts_allowed
  owes = totals.advance + totals.card_receipts_disallowed
  expect file().last_saved == SavedClaim {
    employer_repays: repays,
    traveler_owes: owes,
    due_to_traveler: repays - owes,
    totals,
    sheet,
  }

  expect reopened_sheet() == draft.sheet()
}

test "a save that failed isn't slipped in with the next draft" {
  var claim_file = file()
  Fs.free_bytes = 0
  expect claim_file.save(london_trip()) fails io.Error { reason: :full, .. }
  Fs.free_bytes = 1_000_000
  claim_file.keep_draft(changed_trip())
  expect file().last_saved is none
}

test "of two windows that save at once, one is told that it lost" {
  windows = [(file(), london_trip()), (file(), changed_trip())]
  var results = List<Bool>()
  simulate(() => {
    results = tasks.map(windows, ((opened, sheet)) => {
      var claim_file = copy opened
      claim_file.save(sheet) catch _ { return false }
      true
    })
  })

  expect results != [true, true]
  for at, was_saved in results {
    if was_saved { expect file().last_saved?.sheet == windows[at].1 }
  }
}

test "on a sound disk, exactly one of two windows wins" {
  windows = [(file(), london_trip()), (file(), changed_trip())]
  var results = List<Bool>()
  simulate(only: [], () => {
    results = tasks.map(windows, ((opened, sheet)) => {
      var claim_file = copy opened
      claim_file.save(sheet) catch SaveRefused(:changed_elsewhere) { return false }
      true
    })
  })

  expect results.count(was_saved => was_saved) == 1
}

test "a window whose save was refused can't erase the same claim once another has saved it" {
  var first = file(), second = file()
  first.keep_draft(changed_trip())
  expect second.save(london_trip()) fails SaveRefused.changed_elsewhere
  first.save(london_trip())
  expect second.keep_draft(changed_trip()) fails SaveRefused.changed_elsewhere
  expect file().last_saved?.sheet == london_trip()
}

type Action = reopen | draft | save

// With only two sheets, the windows often write the same thing.
data Step { is_second_window: Bool, action: Action, is_changed_trip: Bool }
type Steps = List<Step> where it.size <= 40

// The saved sheet, and the one to carry on with.
fn on_disk() -> (Sheet?, Sheet?) { (file().last_saved?.sheet, reopened_sheet()) }

test "a window only replaces what it last read or wrote" (steps: Steps) {
  var windows = [file(), file()], seen = [on_disk(), on_disk()]
  for step in steps {
    at = Int(step.is_second_window)
    if step.action == :reopen {
      (windows[at], seen[at]) = (file(), on_disk())
      continue
    }

    sheet = if step.is_changed_trip { changed_trip() } else { london_trip() }
    wanted: (Sheet?, Sheet?) = if step.action == :save {
      (sheet, sheet)
    } else {
      (seen[at].0, sheet)
    }

    found = on_disk()
    var was_written = true
    {
      if step.action == :save { windows[at].save(sheet) } else { windows[at].keep_draft(sheet) }
    } catch SaveRefused(:changed_elsewhere) {
      was_written = false
    }

    expect was_written == (found == seen[at] or found == wanted)
    expect on_disk() == if was_written { wanted } else { found }
    if was_written { seen[at] = wanted }
  }
}

test "whatever fails during a save, the draft survives, and a save that succeeded stays" {
  var claim_file = file(), was_saved = false
  claim_file.save(london_trip())
  claim_file.keep_draft(changed_trip())
  simulate(() => {
    claim_file.save(changed_trip()) catch _ { return }
    was_saved = true
  })

  Disk.restart(Sim.below(9))
  expect reopened_sheet() == changed_trip()
  saved = file().last_saved else panic("the saved claim is gone")
  is_new = saved.sheet == changed_trip() and saved.traveler_owes == 62.20
  is_old = saved.sheet == london_trip() and saved.traveler_owes == 257.20
  expect is_new or (is_old and not was_saved)
}

test "whatever fails while a draft is written, the saved claim survives, and the next write works" {
  var claim_file = file()
  claim_file.save(london_trip())
  simulate(() => claim_file.keep_draft(changed_trip()) catch _ {})
  Disk.restart(Sim.below(9))
  expect file().last_saved?.sheet == london_trip()
  expect reopened_sheet() == london_trip() or reopened_sheet() == changed_trip()

  claim_file.keep_draft(Sheet {})
  expect reopened_sheet() == Sheet {}
}
