// Why declaring a range makes no statement cost more, even where it frees a step.
//
// An update doesn't recall its old value from a discarded local, since restoring the local may cost
// far more than a word. So freeing a step can cost another update a push:
//
//     proc pass(port) { if turn == port { turn = (turn + 1) % 4 } }
//     proc leave(id) { var port = id  port -= 1  pass(port)  if owner == port { owner = 0 } }
//
// Without ranges, undoing `pass` needs `port`. As that's restored anyway, `owner` is recalled from
// it. With `turn in 0..4`, the step is undone by arithmetic, and `port` is still discarded when the
// translator comes to `owner`.
//
// So such a program is first translated without its ranges. Whichever locals an update relies on
// there, it may rely on in the real translation too.
part of translator

// For each update, known by its offset, the locals that undoing it reads when there are no ranges.
type Precedents = Map<Size, Variables>

fn find_precedents(program: Program) -> Precedents {
  proved require are_translatable(program.bodies)
  claim if fails {
    any body in program.bodies { uses_history(body) }
  }

  var precedents: Precedents = Map()
  if not does_a_range_free_a_step(program) { return precedents }

  no_ranges: Ranges = List.filled(program.variables.size, none)
  for backward in translate_with(program, no_ranges, Map()).done.backwards {
    backward.for_each_update((update, _, old_value) => old_value.for_each_read(variable => {
      if program.variables[variable].kind is :temporary(:local) {
        precedents.get_or_insert(update.at, Set()).add(variable)
      }
    }))
  }

  precedents
}

// Nothing else lets a range change which variables undoing uses, so any other program is only
// translated once.
fn does_a_range_free_a_step(program: Program) -> Bool {
  var is_found = false
  for body in program.bodies {
    body.for_each_update((_, place, value) => {
      is_found = is_found
        or (program.variables[place.variable].range is some(range)
          and old_value_of_step(place, value, range) is not none
          and old_value_of_step(place, value, none) is none)
    })
  }

  is_found
}

// The locals that the update at this offset mustn't recall from: those that are discarded, unless
// there's a precedent.
fn Translator.off_limits(self, at: Size, context: Context) -> Variables {
  relied_on = @precedents.get(at) else return Set.of(context.discarded)
  Set.of(context.discarded.filter(local => not relied_on.has(local)))
}
