// The fibers' own values, which the apps only know by their handles.

import ./ids { Handle }
import ./turns { Step }

pub type States<State: Owned> { values: List<State?> = [], vacancies: List<Handle> = [] }

pub fn States.new() -> States<State> { States {} }

pub fn States.add(edit self, take state: State) -> Handle {
  handle = @vacancies.pop() else {
    @values.push(none)
    Handle(@values.size - 1)
  }

  @set(handle, state)
  handle
}

pub fn States.remove(edit self, handle: Handle) {
  @set(handle, none)
  @vacancies.push(handle)
}

pub fn States.get(self, handle: Handle) -> edit State {
  @find(handle) else panic("a fiber keeps its state until it exits")
}

// Stores the child that a fiber's step spawns, or drops the state of one that exits.
pub inline fn States.follow(edit self, fiber: Handle, take step: Step<State>) -> Step<Handle> {
  match take step {
    :compute(ticks) => :compute(ticks)
    :block(ticks) => :block(ticks)
    :critical(ticks) => :critical(ticks)
    :spawn(child) => :spawn(@add(child))
    :wait(semaphore) => :wait(semaphore)
    :timed_wait(semaphore, limit) => :timed_wait(semaphore, limit)
    :signal(semaphore) => :signal(semaphore)
    :yield => :yield
    :exit => {
      @remove(fiber)
      :exit
    }
  }
}

fn States.find(self, handle: Handle) -> edit State? { try try @values.get(handle) }

fn States.set(edit self, handle: Handle, take state: State?) {
  if handle >= @values.size { panic("a handle comes from `add`") }
  @values[handle] = state
}
