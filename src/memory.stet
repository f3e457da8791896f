// What a search remembers about some of a function's flags.
import ./flags { Flags }
import ./routes { Step }

// The part of each state that says which values one flag may have.
data Slot { start: Size, end: Size }

// Numbers each combination of the values that the remembered flags may have. In number 0, each may
// have any value.
pub type Memory { slots: Map<Text, Slot>, states: List<List<Bool>>, numbers: Map<List<Bool>, Size> }
  claim every flag, slot in @slots {
    every other, its_slot in @slots {
      flag == other or slot.end <= its_slot.start or its_slot.end <= slot.start
    }
  }
  claim every possible, number in @numbers { number < @states.size and @states[number] == possible }

pub spec fn Memory.has_state(self, state: Int) -> Bool { 0 <= state < @states.size }

// Whether the flag may have its value with this number. One that isn't remembered may have any.
pub spec fn Memory.allows(self, state: Int, flag: Text, value: Int) -> Bool {
  slot = @slots.get(flag) else return true
  possible = @states.get(state) else return true
  not (0 <= value < slot.end - slot.start) or possible.get(slot.start + value) != false
}

// Whether the state leaves a flag that this step is about with no value.
pub spec fn Memory.rules_out(self, state: Int, flags: Flags, step: Step) -> Bool {
  any flag: Text {
    flags.fact(step, flag) is some(fact) and every value in 0..fact.allowed.size {
      not flags.keeps(step, flag, value, @allows(state, flag, value))
    }
  }
}

// Whether `next` allows every value that a flag may have after taking the step from `state`.
pub spec fn Memory.carries(self, state: Int, flags: Flags, step: Step, next: Int) -> Bool {
  every flag: Text {
    every value: Size {
      if flags.keeps(step, flag, value, @allows(state, flag, value)) { @allows(next, flag, value) }
    }
  }
}

// Whether each state of the earlier memory still means the same.
pub spec fn Memory.extends(self, earlier: Memory) -> Bool {
  identical(@slots, earlier.slots)
    and earlier.states.size <= @states.size
    and every state in 0..earlier.states.size { @states[state] == earlier.states[state] }
}

pub fn Memory.new(flags: Flags, remembered: [Text]) -> Memory {
  claim result.has_state(0)
  claim every flag: Text {
    every value: Size { result.allows(0, flag, value) }
  }

  var slots = Map<Text, Slot>(), anything = List<Bool>()
  for flag in remembered {
    invariant every _, slot in slots { slot.end <= anything.size }

    start = anything.size
    anything.grow_by(flags.value_count(flag), true)
    slots[flag] = Slot { start, end: anything.size }
  }

  Memory { slots, states: [anything], numbers: Map.of_pairs([(anything, 0)]) }
}

// Returns the state after a step, or none if the step contradicts what's remembered.
pub fn Memory.after(edit self, state: Size, flags: Flags, step: Step) -> Size? {
  proved require @has_state(state)
  claim @extends(old self)
  claim if result is some(next) {
    @has_state(next) and @carries(state, flags, step, next)
  } else {
    @rules_out(state, flags, step)
  }

  if @slots.is_empty() { return state }
  facts = flags.facts_of(step) else return state
  if not facts.any((flag, _) => @slots.has(flag)) { return state }
  var possible = copy @states[state]
  for flag, fact in facts {
    invariant possible.size == @states[state].size
    invariant every other, its_slot in @slots {
      every at in its_slot.start..its_slot.end {
        if at < possible.size {
          possible[at]
            == if _rest.has(other) {
              @states[state][at]
            } else {
              flags.keeps(step, other, at - its_slot.start, @states[state][at])
            }
        }
      }
    }

    slot = @slots.get(flag) else continue
    if not fact.apply(edit possible[slot.start..slot.end]) { return none }
  }

  if @numbers.get(possible) is some(number) { return number }

  @numbers[possible] = @states.size
  @states.push(possible)
  @states.size - 1
}
