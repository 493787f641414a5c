// Moves cells to better tiles, given the tiles and the neighbors that they have now.
//
// The same question always gets the same answer. So a cell is left alone if nothing that it depends
// on has changed, and it's only compared with the tiles that did change if nothing else has.

import parallel
import ./album { Album }
import ./board { Board, Slot }
import ./cell
import ./chooser { Chooser }
import ./machine { Placement }
import ./search { Catalog, Match, Query, no_tile }
import ./shade { Shade }

// Where a cell takes its neighbors' lines to be.
pub type Neighbors = as_painted | as_placed

// `redrawn` has the tiles that have changed since these cells' last turn.
pub data Turn { neighbors: Neighbors, line_weight: F32, all: Catalog, redrawn: Catalog }

pub data Move { slot: u32, to: Placement }

// Each slot still has its kind, and is as exact as it was.
pub spec fn keeps_kinds(slots: [Slot], before: [Slot]) -> Bool {
  slots.size == before.size and every i in 0..slots.size {
    slots[i].kind == before[i].kind and slots[i].is_exact == before[i].is_exact
  }
}

const slots_per_task = 1024

// Returns the moves of the slots from `start` to `end`, a task at a time.
pub fn Turn.play(
  self,
  cells: Album,
  state: Board,
  edit slots: [Slot],
  start: Size,
  end: Size,
) -> List<List<Move>> {
  claim keeps_kinds(slots, old slots)
  claim every moves in result {
    every move in moves { slots.get(move.slot)?.is_exact == false }
  }

  tasks = (end - start).ceil_div(slots_per_task)
  bounds = List.filled_by(tasks + 1, i => min(start + i * slots_per_task, end))
  parallel.map_parts(edit slots, bounds, (i, edit part) => {
    @play_part(cells, state, edit part, bounds[i])
  })
}

// All that a cell's move depends on, apart from the tiles.
data Question { kind: u32, present: Placement, found: Match, first_error: Size }

// `choice` is a position in the chooser's results, or none if the cell stays as it is.
data Answer { found: Match, choice: Size? }

// The slots are in order of kind, so a question that comes up again is usually one of the last few.
const questions_remembered = 24

fn Turn.play_part(self, cells: Album, state: Board, edit slots: [Slot], first: Size) -> List<Move> {
  claim keeps_kinds(slots, old slots)
  claim every move in result { slots.get(move.slot - first)?.is_exact == false }

  var askers = List<Size>()
  for i in 0..slots.size {
    invariant every asker in askers { slots.get(asker)?.is_exact == false }

    if @has_question(cells, state, edit slots[i]) { askers.push(i) }
  }

  if askers.is_empty() { return [] }
  var questions = List<Question>(), errors = List<Shade>(), answers = List<Answer>()
  var chooser = Chooser.new(), chosen = List<Placement>(), choices = List<(Size, Size)>()
  for turn, i in askers {
    invariant every (asker, _) in choices { (old slots).get(asker)?.is_exact == false }

    if askers.get(turn + album.prefetch_distance) is some(later) {
      cells.prefetch(slots[later].kind)
    }

    edit slot = slots[i]
    present = state.shown[first + i].placement
    question = Question { kind: slot.kind, present, found: slot.found, first_error: errors.size }
    if @neighbors is :as_placed { state.add_neighbor_errors(cells, slot, edit errors) }
    answer = if find_repeat(question, questions, errors) is some(earlier) {
      errors.truncate(question.first_error)
      answers[earlier]
    } else {
      own = if @neighbors is :as_placed {
        errors[question.first_error..]
      } else {
        cell.as_painted[..]
      }

      choice = chosen.size + chooser.count
      found = @search(cells, state, question, own, edit chooser)
      if chooser.is_full() { chooser.choose(state.tiles, @line_weight, edit chosen) }
      questions.push(question)
      answers.push(
        if found is some(better) {
          Answer { found: better, choice }
        } else {
          Answer { found: slot.found, choice: none }
        }
      )
      answers[answers.size - 1]
    }

    slot.found = answer.found
    if answer.choice is some(choice) { choices.push((i, choice)) }
  }

  chooser.choose(state.tiles, @line_weight, edit chosen)
  var moves = List<Move>()
  for (i, choice) in choices {
    if chosen[choice] == state.shown[first + i].placement { continue }
    moves.push(Move { slot: u32(first + i), to: chosen[choice] })

    // A cell that goes flat is given the first tile, which it hasn't yet tried in other colors.
    if chosen[choice].is_flat() { slots[i].found = Match {} }
  }

  moves
}

fn Turn.has_question(self, cells: Album, state: Board, edit slot: Slot) -> Bool {
  claim slot.kind == old slot.kind and slot.is_exact == old slot.is_exact
  claim not (result and slot.is_exact)

  if slot.is_exact { return false }
  if slot.found.position != no_tile and state.has_new_neighbor(slot, cells.kinds[slot.kind].cell) {
    slot.found = Match {}
  }

  slot.found.position == no_tile or not @redrawn.is_empty()
}

// The question's own errors are the last in the list.
fn find_repeat(question: Question, earlier: [Question], errors: [Shade]) -> Size? {
  own = errors[question.first_error..]
  for i in reverse max(earlier.size - questions_remembered, 0)..earlier.size {
    other = earlier[i]
    if other.kind != question.kind { break }
    if other.present == question.present
        and other.found == question.found
        and errors[other.first_error..other.first_error + own.size] == own {
      return i
    }
  }

  none
}

// If a tile beats the one that was found before, returns it and adds the cell to the chooser.
fn Turn.search(
  self,
  cells: Album,
  state: Board,
  question: Question,
  neighbor_errors: [Shade],
  edit chooser: Chooser,
) -> Match? {
  (target, pixels) = (cells.kinds[question.kind].cell, cells.pixels_of(question.kind))
  wanted = target.demand(pixels, target.paper, target.ink, @line_weight, neighbor_errors)
  query = Query.of(wanted)
  best = if question.found.position == no_tile { @all.best(query) } else { @redrawn.best(query) }
  if not best.beats(question.found) { return none }
  found = target.place(u8(best.position), wanted.best_pose(state.tiles[best.position]))
  chooser.add(target, pixels, neighbor_errors, found, question.present)
  best
}
