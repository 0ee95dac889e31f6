// One file holds a claim as it was last saved, and a draft of any changes since then.
import io
import json { Json }
import sha256
import system { Setting }
import ./calculations { Totals }
import ./checks
import ./money { Money }
import ./sheets { Sheet }

// The figures are for whoever pays the claim. This program always works them out again.
pub data SavedClaim {
  employer_repays: Money,
  traveler_owes: Money,
  due_to_traveler: Money,
  totals: Totals,
  sheet: Sheet,
}

pub fn SavedClaim.has_figures(self, totals: Totals) -> Bool {
  @totals == totals
    and @employer_repays == totals.employer_repays()
    and @traveler_owes == totals.traveler_owes()
    and @due_to_traveler == totals.due_to_traveler()
}

// Whether the figures are those that the sheet beside them comes to.
pub spec fn adds_up(saved: SavedClaim) -> Bool {
  totals = saved.totals
  calculations.work_out(saved.sheet) returns _
    and totals == calculations.work_out(saved.sheet).totals
    and saved.employer_repays.units
      == totals.allowances.units + totals.mileage.units + totals.own_receipts_allowed.units
    and saved.traveler_owes.units == totals.advance.units + totals.card_receipts_disallowed.units
    and saved.due_to_traveler.units == saved.employer_repays.units - saved.traveler_owes.units
}

pub fn SavedClaim.has_right_figures(self) -> Bool {
  claim result == adds_up(self)

  @has_figures(calculations.work_out(@sheet).totals)
}

data Contents { saved: SavedClaim?, draft: Sheet? }
Contents is Json { is_saved = true }

pub type SaveRefused = has_mistakes | changed_elsewhere

pub SaveRefused is Shown {
  fn text(self) -> LogLine {
    match self {
      :has_mistakes => "correct each line that says Must fix"
      :changed_elsewhere => "something else has changed the file since it was opened"
    }
  }
}

// Why a claim that was saved can no longer be taken as saved.
pub type Loss = missing | changed | unreadable(Text)

pub Loss is Shown {
  fn text(self) -> Text {
    match self {
      :missing => "The claim's file is missing"
      :changed => "The claim's file has changed"
      :unreadable(reason) => "The claim's file can't be read ({reason})"
    }
  }
}

pub type ClaimFile {
  // The path as it was typed, from which the statement's is made.
  pub readonly name: Setting,
  pub readonly saved: SavedClaim?,
  // Hashes of what the file may hold if nobody else has changed it. A failed write may still have
  // happened, so there can be several of these.
  versions: List<[u8; 32]>,
}

// Also returns the sheet to carry on with, which is none for a new file.
pub fn open(name: Setting) -> (ClaimFile, Sheet?) {
  bytes = io.read("{name}") catch io.Error { reason: :missing, .. } {
    return (ClaimFile { name, saved: none, versions: [] }, none)
  }

  contents = json.decode_saved<Contents>(bytes)
  file = ClaimFile { name, saved: contents.saved, versions: [sha256.sha256(bytes)] }
  (file, contents.draft else contents.saved?.sheet)
}

pub fn is_claim(bytes: [u8]) -> Bool {
  contents = json.decode_saved<Contents>(bytes) catch _ { return false }
  contents.saved is not none or contents.draft is not none
}

pub fn ClaimFile.save(edit self, sheet: Sheet) {
  claim if not checks.is_fit_to_save(sheet) { fails and io.update never called }

  // Only this sheet and its own figures are written, and a fit sheet is never refused beforehand.
  claim before encode(contents) {
    contents.draft is none
      and contents.saved is some(saved)
      and identical(saved.sheet, sheet)
      and adds_up(saved)
  }

  claim before ClaimFile.write(_, text) { last encode returned encoded and text == encoded }
  claim if checks.is_fit_to_save(sheet) { io.update called }

  // What's remembered as saved goes into the file again with each later draft.
  claim if succeeds {
    io.update returned _
      and @saved is some(saved)
      and identical(saved.sheet, sheet)
      and adds_up(saved)
  } else {
    identical(@saved, old @saved)
  }

  if not checks.mistakes(sheet).is_empty() { fail SaveRefused.has_mistakes }
  totals = calculations.work_out(sheet).totals
  saved = SavedClaim {
    employer_repays: totals.employer_repays(),
    traveler_owes: totals.traveler_owes(),
    due_to_traveler: totals.due_to_traveler(),
    totals,
    sheet,
  }

  @write(encode(Contents { saved, draft: none }))
  @saved = saved
}

pub fn ClaimFile.keep_draft(edit self, sheet: Sheet) {
  // A draft leaves the saved claim as it was, and is only left out if it's the same.
  claim identical(@saved, old @saved)
  claim before encode(contents) {
    identical(contents.saved, old @saved)
      and (contents.draft is some(draft) and identical(draft, sheet)
        or contents.draft is none and contents.saved?.sheet == sheet)
  }

  claim before ClaimFile.write(_, text) { last encode returned encoded and text == encoded }
  claim if succeeds { io.update returned _ }

  @write(@text_with_draft(sheet))
}

pub fn ClaimFile.text_with_draft(self, sheet: Sheet) -> Text {
  encode(Contents { saved: @saved, draft: if @has_saved(sheet) { none } else { sheet } })
}

pub fn ClaimFile.has_saved(self, sheet: Sheet) -> Bool {
  @saved is some(saved) and saved.sheet == sheet
}

// Reads the file again, and returns none if it still has this saved claim, whatever its draft is.
pub fn ClaimFile.find_loss(self) -> Loss? {
  claim never uses files except [files.read]
  claim (result is none)
    == (last open(name) returned (found, _) and identical(name, @name) and found.saved == @saved)

  (current, _) = {
    // Reading a pipe would wait for a writer, with the screen frozen.
    if io.stat("{@name}") is some(stat) and stat.kind != :file {
      return :unreadable("it's no longer a regular file")
    }

    open(@name)
  } catch e {
    return :unreadable("{e}")
  }

  if current.saved == @saved { return none }
  if current.versions.is_empty() { :missing } else { :changed }
}

fn encode(contents: Contents) -> Text {
  claim json.decode_saved<Contents>(result) == contents

  json.pretty(json.encode(contents))
}

fn ClaimFile.write(edit self, text: Str) {
  bytes = concat([text, "\n"])
  version = sha256.sha256(bytes)
  io.update("{@name}", wait: 2s, found => {
    if found is some(current) and current != bytes and not @versions.has(sha256.sha256(current)) {
      fail SaveRefused.changed_elsewhere
    }

    // Only now can these bytes reach the file. If they're there after a refusal, they're another's.
    @versions.push(version)
    bytes
  })

  @versions = [version]
}
