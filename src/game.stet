// One night's game, and what the player can do in it. This module knows nothing about the screen.
import ./clashes { Clash }
import ./dealer { Level }
import ./entries { Entry, Word }
import ./filter { Facet, Filter, is_wanted }
import ./hints { Hint, is_sound }
import ./notes { Note, events_of, is_rising }
import ./nursery { Crib, Nursery }
import ./pencil { Pencil }
import ./puzzle { Puzzle }
import ./sheet { Possibility, Sheet, Verdict, differ_only_in, have_same_crosses, possibilities }

// A random night's number is short enough to tell a friend.
pub const random_nights = 100_000

// What can cover the game.
pub type Menu = help | another_night

// What the game says only until the next key.
pub type PassingMessage =
  | refusal(Clash)    // what was in the way of an entry
  | verdict(Verdict)  // what came of handing the sheet in while there was a hint

pub type Game {
  pub readonly level: Level,
  pub readonly number: Size,
  // This is private, so that the screen gets just the notes, and the truth only from `replay`.
  puzzle: Puzzle,
  pub readonly filter: Filter = Filter {},
  // The note that the player last went to or wrote at, counted through the whole night. It stays
  // put while a filter hides it, so that widening the list again finds the same place.
  pub readonly bookmark: Size = 0,
  // Whether the bookmark's note is open, in place of the list.
  pub readonly is_open: Bool = false,
  pub readonly sheet: Sheet = Sheet(),
  // A position in `possibilities`.
  cursor: Size = 0,
  // What came of handing the sheet in, until it's next changed. Over a hint, it's a passing message
  // instead.
  pub readonly verdict: Verdict? = none,
  pub readonly hint: Hint? = none,
  // Whether the list has just the hint's notes, in place of the filter's.
  pub readonly shows_hint: Bool = false,
  pub readonly hints_taken: Size = 0,
  pub readonly pencil: Pencil,
  // Whether the cribs show the pencil, in place of the sheet.
  pub readonly is_pencil_out: Bool = false,
  // The crib that the pencil writes in.
  pub readonly pencil_crib: Crib = :window,
  pub readonly passing_message: PassingMessage? = none,
  pub menu: Menu? = none,
}
  // A verdict is never stale.
  claim if @verdict is some(verdict) { (verdict is :right) == (@sheet.verdict(@puzzle) is :right) }
  claim if @passing_message is some(:verdict(verdict)) { verdict == @sheet.verdict(@puzzle) }
  // No verdict covers a hint for good.
  claim @hint is none or @verdict is none
  // A hint is put away as soon as its possibility is crossed out.
  claim if @hint is some(hint) { @sheet.remains(hint.rules_out) }
  // **The hint that's kept and shown really rules its possibility out.**
  claim if @hint is some(hint) { is_sound(hint, @puzzle) }
  claim if @shows_hint { @hint is not none }
  claim if @is_open { @bookmark < @puzzle.notes.size }
  // The pencil goes by this night's notes, and never covers the replay.
  claim @pencil.events == events_of(@puzzle.notes)
  claim if @is_pencil_out { @verdict != some(:right) }

pub fn Game.new(level: Level, number: Size, take puzzle: Puzzle) -> Game {
  Game { level, number, pencil: Pencil(events_of(puzzle.notes)), puzzle }
}

pub fn Game.deal(level: Level, number: Size) -> Game {
  Game(level, number, dealer.deal(level, number))
}

pub fn Game.notes(self) -> [Note] { @puzzle.notes }

// Whether the note at this position in the night belongs in the list.
pub spec fn Game.is_listed(self, at: Int) -> Bool {
  0 <= at < @puzzle.notes.size
    and if @shows_hint and @hint is some(hint) {
      any each in hint.note_positions { each == at }
    } else {
      is_wanted(@filter, @puzzle.notes[at])
    }
}

// Whether the note at this position in the night is the one that the list highlights.
pub spec fn Game.is_selected(self, at: Int) -> Bool {
  @is_listed(at)
    and if at >= @bookmark {
      every earlier in @bookmark..at { not @is_listed(earlier) }
    } else {
      every later in at + 1..@puzzle.notes.size { not @is_listed(later) }
    }
}

// Returns the position in the night of each note in the list.
pub fn Game.shown(self) -> List<Size> {
  // **Narrowing hides no note that matches.**
  claim every at in 0..@puzzle.notes.size { result.has(at) == @is_listed(at) }
  claim (every at in result { at < @puzzle.notes.size }) and is_rising(result)

  if @shows_hint and @hint is some(hint) {
    hint.note_positions
  } else {
    @filter.apply(@puzzle.notes)
  }
}

// The selected row is the bookmark's, or else the next one that's shown, or else the last.
pub fn Game.selected_row(self) -> Size? {
  claim (result is none) == @shown().is_empty()
  claim if result is some(row) { row < @shown().size and @is_selected(@shown()[row]) }

  shown = @shown()
  shown.find_where(at => at >= @bookmark) else Size.of(shown.size - 1)
}

// Returns the position of the open or selected note. If the list is empty, it's the last of the
// night, since just after that is the morning.
pub fn Game.current_note(self) -> Size {
  claim result < @puzzle.notes.size
  claim if @is_open {
    result == @bookmark
  } else if @shown().is_empty() {
    result == @puzzle.notes.size - 1
  } else {
    @is_selected(result)
  }

  if @is_open { return @bookmark }
  @shown()[@selected_row() else return @puzzle.notes.size - 1]
}

pub fn Game.select_row(edit self, row: Size) { @bookmark = @shown()[row] }

pub fn Game.narrow(edit self, facet: Facet, is_forward: Bool) {
  // The list goes by the filter again, and not by a hint.
  claim every at in 0..@puzzle.notes.size {
    @is_listed(at) == is_wanted(@filter, @puzzle.notes[at])
  }

  @filter.turn(facet, is_forward)
  @shows_hint = false
}

pub fn Game.show_all(edit self) {
  claim every at in 0..@puzzle.notes.size { @is_listed(at) }

  @filter = Filter {}
  @shows_hint = false
}

pub fn Game.open_note(edit self) {
  claim every at in 0..@puzzle.notes.size {
    if (old self).is_selected(at) { @is_open and @bookmark == at }
  }

  @select_row(@selected_row() else return)
  @is_open = true
}

pub fn Game.close_note(edit self) { @is_open = false }

// An open note steps through the whole night, whatever the filter hides.
pub fn Game.step_earlier(edit self) {
  claim @bookmark == max(old @bookmark - 1, 0)

  if @bookmark > 0 { @bookmark -= 1 }
}

pub fn Game.step_later(edit self) {
  claim if @is_open { @bookmark == min(old @bookmark + 1, @puzzle.notes.size - 1) }

  if @bookmark + 1 < @puzzle.notes.size { @bookmark += 1 }
}

pub fn Game.jump_to_first(edit self) { @bookmark = 0 }
pub fn Game.jump_to_last(edit self) { @bookmark = @puzzle.notes.size - 1 }

pub fn Game.under_cursor(self) -> Possibility { possibilities[@cursor] }

// The cursor goes around at each end.
pub fn Game.move_cursor(edit self, steps: Int) {
  @cursor = (@cursor + steps).floor_mod(possibilities.size)
}

pub fn Game.choose(edit self) {
  claim have_same_crosses(@sheet, old @sheet)
  claim differ_only_in(@under_cursor().question, @sheet, old @sheet)
  claim @verdict is none and @passing_message is none

  var marked = copy @sheet
  marked.choose(@under_cursor())
  @set_sheet(marked)
}

// Crosses out the name under the cursor, or brings it back.
pub fn Game.toggle_cross(edit self) {
  claim differ_only_in(@under_cursor().question, @sheet, old @sheet)
  claim @verdict is none and @passing_message is none

  var marked = copy @sheet
  marked.toggle(@under_cursor())
  @set_sheet(marked)
}

fn Game.set_sheet(edit self, take marked: Sheet) {
  // A hint stays until its possibility is crossed out.
  claim if (old @hint) is some(hint) and @sheet.remains(hint.rules_out) { @hint == some(hint) }

  if @hint is some(hint) and not marked.remains(hint.rules_out) {
    @hint = none
    @shows_hint = false
  }

  @sheet = marked
  @verdict = none
  @passing_message = none
}

pub fn Game.is_solved(self) -> Bool { @verdict == some(:right) }

// Right answers turn the list to the last note, so that the cribs show the morning.
pub fn Game.hand_in(edit self) {
  spec due = (old @sheet).verdict(old @puzzle)
  claim @is_solved() == (due is :right)

  // A wrong answer gets its verdict, and costs nothing.
  claim if not @is_solved() and @hint is none {
    identical(self, Game { ..old self, verdict: due, is_pencil_out: false })
  }

  claim if not @is_solved() and @hint is not none {
    identical(self, Game { ..old self, passing_message: :verdict(due), is_pencil_out: false })
  }

  @is_pencil_out = false
  verdict = @sheet.verdict(@puzzle)
  if @hint is none { @verdict = verdict } else { @passing_message = :verdict(verdict) }
  if not @is_solved() { return }
  @show_all()
  @is_open = false
  @bookmark = @puzzle.notes.size - 1
}

// The nursery as it really was just after the selected note, or in the morning if the list is
// empty.
pub fn Game.replay(self) -> Nursery? {
  // Nothing is given away until the player's own answers are right.
  claim (result is not none) == (@sheet.verdict(@puzzle) is :right and @verdict is not none)

  // **It's the moment just after the note that the player is on,** however the list is narrowed.
  claim if result is some(nursery) {
    every at in 0..@puzzle.notes.size {
      if (if @is_open { at == @bookmark } else { @is_selected(at) }) {
        nursery == @puzzle.truth()[at + 1]
      }
    }
  }

  claim if result is some(nursery) and not @is_open and @shown().is_empty() {
    nursery == @puzzle.truth()[@puzzle.notes.size]
  }

  if not @is_solved() { return none }
  @puzzle.nursery_after(@current_note() + 1, @sheet)
}

// Lists the hint's notes, and puts the cursor on what they rule out. Asking again repeats the same
// hint. If there's nothing left to rule out, the answers are right, so this hands them in.
pub fn Game.ask_for_hint(edit self) {
  claim identical(@sheet, old @sheet) and @puzzle == old @puzzle

  // **There's always a hint while the answers aren't right,** and its notes are what's listed.
  claim if @sheet.verdict(@puzzle) is :right {
    @is_solved() and @hints_taken == old @hints_taken
  } else {
    @hint is some(hint)
      and @shown() == hint.note_positions
      and not @is_open
      and @verdict is none
      and @passing_message is none
      and @under_cursor() == hint.rules_out
  }

  // Asking again repeats it, and doesn't count as another.
  claim if (old @hint) is not none { @hint == old @hint and @hints_taken == old @hints_taken }

  @is_pencil_out = false
  hint = @hint else hints.find(@puzzle, @sheet) else return @hand_in()
  if @hint is none { @hints_taken += 1 }
  @cursor = possibilities.find(hint.rules_out) else panic("every possibility is listed")
  @bookmark = hint.note_positions[0]
  @hint = hint
  @shows_hint = true
  @filter = Filter {}
  @is_open = false
  @verdict = none
  @passing_message = none
}

pub fn Game.is_in_hint(self, at: Size) -> Bool {
  @hint is some(hint) and hint.note_positions.has(at)
}

pub fn Game.toggle_pencil(edit self) {
  // Every entry is kept, and so are the marks, the hint and both cursors.
  claim identical(self, Game { ..old self, is_pencil_out: @is_pencil_out })

  if not @is_solved() { @is_pencil_out = not @is_pencil_out }
}

pub fn Game.move_pencil(edit self, steps: Int) { @pencil_crib = @pencil_crib.along(steps) }

spec fn Game.has_refusal(self) -> Bool { @passing_message is some(:refusal(_)) }

pub fn Game.write_or_rub_out(edit self, word: Word) {
  // **Writing never changes the marks, a hint or the lasting verdict.**
  claim identical(self, Game {
    ..old self,
    pencil: @pencil,
    passing_message: @passing_message,
    bookmark: @bookmark,
  })

  // Only this word is written, and only where the player is.
  spec here = (old self).current_note()
  claim every entry in @pencil.written {
    (old @pencil.written).has(entry) or entry == Entry { word, crib: @pencil_crib, at: here }
  }

  // It keeps the player's place, just as moving there does. A refused entry doesn't count.
  claim @bookmark == if @has_refusal() { old @bookmark } else { here }

  // **Widening the list then leaves the player on that note,** with any filter that lets it
  // through.
  claim every wider: Filter {
    if not @has_refusal() and is_wanted(wider, @puzzle.notes[here]) {
      Game { ..self, filter: wider, shows_hint: false }.is_selected(here)
    }
  }

  at = @current_note()
  clash = @pencil.write_or_rub_out(Entry { word, crib: @pencil_crib, at })
  @passing_message = clash.map(found => PassingMessage.refusal(found))
  if clash is none { @bookmark = at }
}

pub fn Game.clear_passing_message(edit self) {
  claim identical(self, Game { ..old self, passing_message: none })

  @passing_message = none
}
