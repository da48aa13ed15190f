import random

const quantum = 10

fn allocator_for(cores: CoreCount, wants: [Size]) -> Allocator {
  var allocator = Allocator.new(cores, quantum)
  for wanted in wants {
    app = allocator.add_app()
    allocator.request(app, wanted, 0)
    _ = allocator.settle(0)
  }

  allocator
}

// Makes every move that's due, and returns how many cores each app then has.
fn Allocator.settle(edit self, now: Time) -> List<Int> {
  while @next_move(now) is not none {}
  @shares.map(share => share.cores.size)
}

// The plain version deals the cores out like cards, and skips an app that has enough.
fn dealt(cores: Int, wants: [Size]) -> List<Int> {
  var hands = List.filled(wants.size, 0)
  for _ in 0..cores {
    for app, wanted in wants {
      if hands[app] < wanted and hands.sum() < cores { hands[app] += 1 }
    }
  }

  hands
}

test "shares are as even as dealing the cores out would make them" {
  for cores in 1..=7 {
    for n in 0..6 * 6 * 6 {
      wants: List<Size> = [n % 6, n / 6 % 6, n / 36]
      var allocator = allocator_for(cores, wants)
      for round in 0..3 {
        held = allocator.settle(round * quantum)
        expect held.sorted() == dealt(cores, wants).sorted()
        for app, wanted in wants { expect held[app] <= wanted }
      }
    }
  }
}

test "the odd core changes hands after each quantum, and no sooner" {
  share = each(0..=5)
  var allocator = allocator_for(2 * share + 1, List.filled(2, 2 * share + 1))
  expect allocator.settle(9) == [share + 1, share]
  expect allocator.settle(10) == [share, share + 1]
  expect allocator.settle(19) == [share, share + 1]
  expect allocator.settle(20) == [share + 1, share]
}

test "equal shares stay put" { expect allocator_for(4, [4, 4]).next_deadline() is none }

test "busy apps get equal time in the long run" {
  cores = each(1..=7)
  apps = each(2..=6)
  var allocator = allocator_for(cores, List.filled(apps, cores)), turns = List.filled(apps, 0)
  for round in 0..100 * apps {
    for app, held in allocator.settle(round * quantum) { turns[app] += held }
  }

  for total in turns { expect (total - 100 * cores).abs() <= 1 }
}

test "asking for more doesn't cost an app its place in line" {
  var allocator = allocator_for(1, [1, 1, 1])
  allocator.request(AppId(1), each(2..=5), 0)
  expect allocator.settle(quantum) == [0, 1, 0]
}

test "a released core goes to a hungry app at once, and isn't offered back" {
  var allocator = allocator_for(3, [3, 3])
  allocator.release(AppId(0), 0, 1)
  expect allocator.settle(1) == [1, 2]
  expect allocator.next_deadline() is none
}

test "a turn that's cut short is made up, and then lasts a whole quantum" {
  var allocator = allocator_for(3, [3, 3, 0])
  allocator.request(AppId(2), 1, 10)
  expect allocator.settle(10) == [1, 1, 1]
  allocator.give_back(AppId(2), 10)
  expect allocator.settle(10) == [1, 2, 0]
  allocator.request(AppId(2), 1, 13)
  expect allocator.settle(13) == [1, 1, 1]
  allocator.give_back(AppId(2), 50)
  expect allocator.settle(50) == [1, 2, 0]
  expect allocator.settle(59) == [1, 2, 0]
  expect allocator.settle(60) == [2, 1, 0]

  // The second app has now had 13 ticks to the first's 10.
  expect allocator.next_deadline() == 70
}

test "an app that had all that it could use is owed nothing when it has to take turns" {
  var allocator = allocator_for(4, [1, 4, 4, 0, 0])
  for round in 0..=100 { expect allocator.settle(round * quantum)[0] == 1 }
  for app in 3..5 { allocator.request(AppId(app), 1, 100 * quantum) }

  var totals = List.filled(5, 0)
  for round in 100..110 {
    for app, held in allocator.settle(round * quantum) { totals[app] += held }
  }

  for total in totals { expect 7 <= total <= 9 }
}

test "however the others come and go, no app waits too long for a core" (seed: u64) {
  var rng = random.new(seed)
  (cores, apps) = (2 + rng.below(3), 3 + rng.below(6))
  var allocator = allocator_for(cores, List.filled(apps, 0)), waits = List.filled(apps, 0)
  churns = List.filled_by(apps, _ => rng.float().powi(3))
  for now in 0..2000 {
    for key, churn in churns {
      app = AppId(key)
      if not rng.chance(churn) { continue }
      if allocator.cores_of(app).size > 0 and rng.chance(0.5) {
        allocator.give_back(app, now)
        waits[key] = 0
      } else {
        allocator.request(app, 1 + rng.below(cores), now)
      }

      if rng.chance(0.5) { _ = allocator.settle(now) }
    }

    for key, held in allocator.settle(now) {
      waits[key] = if held == 0 and allocator.is_hungry(AppId(key)) { waits[key] + 1 } else { 0 }
      expect waits[key] <= (apps - 1) * quantum
    }
  }
}

fn Allocator.give_back(edit self, app: AppId, now: Time) { @release(app, @cores_of(app)[0], now) }

test "apps that join the line in the same tick start level" {
  var allocator = allocator_for(6, [4, 3, 1, 0])
  expect allocator.settle(0) == [2, 3, 1, 0]

  // The second app has had an odd core for 9 ticks when it gives a core back, between the other two
  // requests.
  allocator.request(AppId(3), 6, 9)
  allocator.give_back(AppId(1), 9)
  allocator.request(AppId(2), 6, 9)
  expect allocator.owed(AppId(2)) == allocator.owed(AppId(3))
}

// What each app is owed at a given time.
fn Allocator.owed_at(self, now: Time) -> List<Int> {
  var counted = self
  counted.count_time(now)
  List.filled_by(@shares.size, app => counted.owed(AppId(app)))
}

test "an app that gives its core back keeps what it's owed, and earns no more" {
  var allocator = allocator_for(2, [1, 1, 1])
  allocator.give_back(AppId(0), 4)
  expect allocator.settle(4) == [0, 1, 1]
  allocator.give_back(AppId(2), 4)
  allocator.request(AppId(0), 1, 4)
  allocator.request(allocator.add_app(), 1, 4)
  for now in 4..=1000 {
    expect allocator.settle(now)[2] == 0 and allocator.owed_at(now)[2] == 4
  }

  allocator.request(AppId(2), 1, 1000)
  expect allocator.owed_at(1000)[2] == 4
}

test "an app that waits out a new core is owed a quantum at most, and is repaid just that" {
  var allocator = allocator_for(5, [5, 3, 0, 0])
  expect allocator.settle(10) == [2, 3, 0, 0]

  // The second app gives its odd core back while it's owed a whole quantum, and then asks again.
  allocator.give_back(AppId(1), 10)
  expect allocator.settle(10) == [3, 2, 0, 0]
  allocator.request(AppId(1), 3, 10)
  expect allocator.settle(15) == [3, 2, 0, 0] and allocator.owed_at(15)[1] == 10

  // It comes to have the only odd core, without gaining one.
  for app in 2..4 {
    allocator.give_back(AppId(0), 15)
    allocator.request(AppId(app), 2, 15)
  }

  expect allocator.settle(15) == [1, 2, 1, 1]
  expect allocator.owed_at(18)[1] == 7
}
