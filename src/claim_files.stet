// One file holds a claim as it was last saved, and a draft of any changes since then.
import io
import json { Json }
import sha256
import system { Setting }
import ./calculations { Totals }
import ./checks
import ./money { Money }
import ./sheets { Sheet }

// The figures are for whoever pays the claim. This program always works them out again.
pub data SavedClaim {
  employer_repays: Money,
  traveler_owes: Money,
  due_to_traveler: Money,
  totals: Totals,
  sheet: Sheet,
}

fn SavedClaim.has_figures(self, totals: Totals) -> Bool {
  @totals == totals
    and @employer_repays == totals.employer_repays()
    and @traveler_owes == totals.traveler_owes()
    and @due_to_traveler == totals.due_to_traveler()
}

// Whether the figures are those that the sheet beside them comes to.
pub spec fn adds_up(saved: SavedClaim) -> Bool {
  totals = saved.totals
  calculations.work_out(saved.sheet) returns _
    and totals == calculations.work_out(saved.sheet).totals
    and saved.employer_repays.units
      == totals.allowances.units + totals.mileage.units + totals.own_receipts_allowed.units
    and saved.traveler_owes.units == totals.advance.units + totals.card_receipts_disallowed.units
    and saved.due_to_traveler.units == saved.employer_repays.units - saved.traveler_owes.units
}

pub fn SavedClaim.has_right_figures(self) -> Bool {
  claim result == adds_up(self)

  @has_figures(calculations.work_out(@sheet).totals)
}

data Contents { saved: SavedClaim?, draft: Sheet? }
Contents is Json { is_saved = true }

pub type SaveRefused = has_mistakes | changed_elsewhere

pub SaveRefused is Shown {
  fn text(self) -> LogLine {
    match self {
      :has_mistakes => "correct each line that says Must fix"
      :changed_elsewhere => "something else has changed the file since it was opened"
    }
  }
}

// Why a claim that was saved can no longer be taken as saved.
pub type Loss = missing | changed | unreadable(Text)

pub Loss is Shown {
  fn text(self) -> Text {
    match self {
      :missing => "The claim's file is missing"
      :changed => "The claim's file has changed"
      :unreadable(reason) => "The claim's file can't be read ({reason})"
    }
  }
}

// What the screen says of a sheet. A statement says Draft of any that isn't Saved.
pub table Status | title: Str {
  not_on_disk    | "Not on disk"
  draft          | "Draft"
  saved          | "Saved"
}

// What one window knows of a claim's file. Something else may have changed the file since.
pub type ClaimFile {
  // The path as it was typed, from which the statement's is made.
  pub readonly name: Setting,
  // The saved claim, as this window last opened or saved it.
  pub readonly last_saved: SavedClaim? = none,
  // Whether `recheck` has found the file without that claim. Only a save clears this.
  is_save_lost: Bool = false,
  // Whether a draft has failed to be written, with no write succeeding since.
  has_unwritten_changes: Bool = false,
  // Hashes of what the file may hold if nobody else has changed it. A failed write may still have
  // happened, so there can be several of these.
  versions: List<[u8; 32]> = [],
}

// `totals` is what the sheet comes to. The saved figures may differ, if they were edited by hand or
// worked out by an earlier version.
pub fn ClaimFile.status(self, sheet: Sheet, totals: Totals) -> Status {
  claim (result == :not_on_disk) == @has_unwritten_changes
  claim (result == :saved)
    == (not @has_unwritten_changes
      and not @is_save_lost
      and is_saved_as(@last_saved, sheet, totals))

  if @has_unwritten_changes { return :not_on_disk }
  if @is_save_lost { return :draft }
  saved = @last_saved else return :draft
  if saved.sheet == sheet and saved.has_figures(totals) { :saved } else { :draft }
}

// Whether there's a saved claim, and it's of this sheet with these figures.
spec fn is_saved_as(found: SavedClaim?, sheet: Sheet, totals: Totals) -> Bool {
  found is some(saved)
    and saved.sheet == sheet
    and saved.totals == totals
    and saved.employer_repays == totals.employer_repays()
    and saved.traveler_owes == totals.traveler_owes()
    and saved.due_to_traveler == totals.due_to_traveler()
}

// Whether the file has just been read, and has this sheet saved with these figures.
pub spec fn was_found_saved(name: Setting, sheet: Sheet, totals: Totals) -> Bool {
  last read_contents(path) returned some((contents, _))
    and identical(path, name)
    and is_saved_as(contents.saved, sheet, totals)
}

pub spec fn differ_only_in_loss(one: ClaimFile, other: ClaimFile) -> Bool {
  identical(one, ClaimFile { ..other, is_save_lost: one.is_save_lost })
}

// If the status is Saved, reads the file again. If that doesn't bear it out, whatever draft it has,
// the status becomes Draft and this returns the reason.
pub fn ClaimFile.recheck(edit self, sheet: Sheet, totals: Totals) -> Loss? {
  spec before = (old self).status(sheet, totals)
  claim (result is not none) == (before == :saved and not was_found_saved(@name, sheet, totals))
  claim @status(sheet, totals) == if result is none { before } else { :draft }
  claim differ_only_in_loss(self, old self)
  claim never uses files except [files.read]

  if @status(sheet, totals) != :saved { return none }
  loss = @find_loss()
  @is_save_lost = loss is not none
  loss
}

fn ClaimFile.find_loss(self) -> Loss? {
  found = {
    // Reading a pipe would wait for a writer, with the screen frozen.
    if io.stat("{@name}") is some(stat) and stat.kind != :file {
      return :unreadable("it's no longer a regular file")
    }

    read_contents(@name)
  } catch e {
    return :unreadable("{e}")
  }

  (contents, _) = found else return :missing
  if contents.saved == @last_saved { none } else { :changed }
}

// Also returns the sheet to carry on with, which is none for a new file.
pub fn open(name: Setting) -> (ClaimFile, Sheet?) {
  (contents, bytes) = read_contents(name) else return (ClaimFile { name }, none)
  file = ClaimFile { name, last_saved: contents.saved, versions: [sha256.sha256(bytes)] }
  (file, contents.draft else contents.saved?.sheet)
}

// Also returns the file's bytes. It's none if there's no such file.
fn read_contents(name: Setting) -> (Contents, List<u8>)? {
  bytes = io.read("{name}") catch io.Error { reason: :missing, .. } { return none }
  (json.decode_saved<Contents>(bytes), bytes)
}

pub fn is_claim(bytes: [u8]) -> Bool {
  contents = json.decode_saved<Contents>(bytes) catch _ { return false }
  contents.saved is not none or contents.draft is not none
}

pub fn ClaimFile.save(edit self, sheet: Sheet) {
  claim if not checks.is_fit_to_save(sheet) { fails and io.update never called }

  // Only this sheet and its own figures are written, and a fit sheet is never refused beforehand.
  claim before encode(contents) {
    contents.draft is none
      and contents.saved is some(saved)
      and identical(saved.sheet, sheet)
      and adds_up(saved)
  }

  claim before ClaimFile.write(_, text) { last encode returned encoded and text == encoded }
  claim if checks.is_fit_to_save(sheet) { io.update called }

  // What's remembered as saved goes into the file again with each later draft.
  claim if succeeds {
    io.update returned _
      and @last_saved is some(saved)
      and identical(saved.sheet, sheet)
      and adds_up(saved)
  } else {
    identical(@last_saved, old @last_saved)
      and @is_save_lost == old @is_save_lost
      and @has_unwritten_changes == old @has_unwritten_changes
  }

  if checks.has_mistakes(sheet) { fail SaveRefused.has_mistakes }
  totals = calculations.work_out(sheet).totals
  saved = SavedClaim {
    employer_repays: totals.employer_repays(),
    traveler_owes: totals.traveler_owes(),
    due_to_traveler: totals.due_to_traveler(),
    totals,
    sheet,
  }

  @write(encode(Contents { saved, draft: none }))
  @last_saved = saved
  @is_save_lost = false
  @has_unwritten_changes = false
}

pub fn ClaimFile.keep_draft(edit self, sheet: Sheet) {
  // A draft leaves the saved claim as it was, and is only left out if it's the same.
  claim identical(@last_saved, old @last_saved)
  claim before encode(contents) {
    identical(contents.saved, old @last_saved)
      and (contents.draft is some(draft) and identical(draft, sheet)
        or contents.draft is none and contents.saved?.sheet == sheet)
  }

  claim before ClaimFile.write(_, text) { last encode returned encoded and text == encoded }
  claim if succeeds { io.update returned _ }
  claim @has_unwritten_changes == fails and @is_save_lost == old @is_save_lost

  @has_unwritten_changes = true
  @write(@text_with_draft(sheet))
  @has_unwritten_changes = false
}

pub fn ClaimFile.text_with_draft(self, sheet: Sheet) -> Text {
  is_unchanged = @last_saved is some(saved) and saved.sheet == sheet
  encode(Contents { saved: @last_saved, draft: if is_unchanged { none } else { sheet } })
}

// Whether there's a saved claim to go back to, and this sheet isn't it.
pub fn ClaimFile.can_revert(self, sheet: Sheet) -> Bool {
  @last_saved is some(saved) and saved.sheet != sheet
}

fn encode(contents: Contents) -> Text {
  claim json.decode_saved<Contents>(result) == contents

  json.pretty(json.encode(contents))
}

fn ClaimFile.write(edit self, text: Str) {
  bytes = concat([text, "\n"])
  version = sha256.sha256(bytes)
  io.update("{@name}", wait: 2s, found => {
    if found is some(current) and current != bytes and not @versions.has(sha256.sha256(current)) {
      fail SaveRefused.changed_elsewhere
    }

    // Only now can these bytes reach the file. If they're there after a refusal, they're another's.
    @versions.push(version)
    bytes
  })

  @versions = [version]
}
