// A pool of connections, whose requests are written as README.md advises.

import upcalls { AppId, CoreCount, FiberId, Gift, Machine, Step, Time, Turn }

type Request = connect | query | disconnect | done

const app = AppId(0)
const connections = 1

// The steps that each request waits and queries by, and how many have got no connection.
data Service { wait: Step<Request>, query: Step<Request>, refused: Int = 0 }

fn Service.next_step(edit self, edit request: Request, turn: Turn) -> Step<Request> {
  match request {
    :connect => {
      request = :query
      if turn.is_cancelled { :exit } else { @wait }
    }
    :query if turn.outcome != :got_permit => {
      @refused += 1
      :exit
    }
    :query if not turn.is_cancelled => {
      request = :disconnect
      @query
    }
    :query | :disconnect => {
      request = :done
      :signal(connections)
    }
    :done => if turn.was_dropped { :signal(connections) } else { :exit }
  }
}

data Pool { machine: Machine<Request>, requests: List<FiberId>, service: Service }

fn Pool.new(cores: CoreCount, size: Gift, requests: Size, service: Service) -> Pool {
  var machine = Machine<Request>.new(cores)
  machine.give_permits(machine.add_app(), connections, size)
  Pool { requests: List.filled_by(requests, _ => machine.spawn(app, :connect)), machine, service }
}

fn Pool.run_until(edit self, end: Time) {
  @machine.run_until(end, (edit request, turn) => @service.next_step(edit request, turn))
}

// Returns how many connections are free at the end.
fn Pool.run(edit self) -> i128 {
  @machine.run((edit request, turn) => @service.next_step(edit request, turn))
  @machine.permits(app, connections)
}

fn busy_pool() -> Pool {
  Pool.new(4, 10, 1000, Service { wait: :timed_wait(connections, 402_000), query: :block(5000) })
}

test "requests that time out make up no connection" {
  var pool = busy_pool()
  expect pool.run() == 10 and pool.service.refused == 190
}

test "a request that's cancelled in line makes up no connection" {
  var pool = busy_pool()
  pool.run_until(2000)
  expect pool.machine.cancel(pool.requests[500]) and pool.run() == 10
}

test "a request that's cancelled as it computes gives its connection back at once" {
  var pool = Pool.new(2, 1, 2, Service { wait: :wait(connections), query: :compute(1_000_000) })
  pool.run_until(100)
  for request in pool.requests { pool.machine.cancel(request) }
  expect pool.run() == 1 and pool.machine.now() == 103
}

test "no connection is lost or made up, whenever a request is cancelled" {
  var pool = Pool.new(2, 1, 3, Service { wait: :timed_wait(connections, 8), query: :block(5) })
  pool.run_until(each(0..20))
  pool.machine.cancel(pool.requests[each(0..3)])
  expect pool.run() == 1
}
