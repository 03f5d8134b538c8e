// Threads that act at the same time.
import rider_grid { Grid, Layout, Point }
import sim
import ./helpers { TickingClock, race }

// Three cells in a row.
const street = Layout { width: 30, height: 10, cell_side: 10 }

const routes: List<List<Int>> = [[25, 5], [5, 25], [25, 15], [15, 5, 25, 5, 15, 5]]

fn at(x: Int) -> Point { Point { x, y: 5 } }

test "a rider who keeps crossing boundaries is in each search exactly once" {
  route = routes[each(0..routes.size)]
  with rider_grid.Stripes = rider_grid.new(street) {
    Grid.open().add(1, at(route[0]))
    _ = race(3, thread => {
      grid = Grid.open()
      if thread == 1 {
        for x in route[1..] { grid.move(1, at(x)) }
      } else {
        found = if thread == 0 { grid.within(at(0), 29) } else { grid.nearest(at(29), 2, 29) }
        expect found.size == 1 and route.has(found[0].position.x)
      }
    })
  }
}

test "a rider who is always the nearest is found, though a farther one stands still" {
  with rider_grid.Stripes = rider_grid.new(street) {
    Grid.open().add(1, at(10))
    Grid.open().add(2, at(3))
    _ = race(2, thread => {
      grid = Grid.open()
      if thread == 1 {
        for x in [9, 11, 8] { grid.move(1, at(x)) }
      } else {
        expect grid.nearest(at(9), 1, 29).map(sighting => sighting.rider) == [1]
      }
    })
  }
}

test "threads that move one rider leave them in one place" {
  with rider_grid.Stripes = rider_grid.new(street) {
    grid = Grid.open()
    grid.add(1, at(5))
    _ = race(3, thread => {
      for x in [[15, 6], [25, 16], [17, 27]][thread] { Grid.open().move(1, at(x)) }
    })

    expect grid.look_up(1) is some(:free(sighting)) and [6, 16, 27].has(sighting.position.x)
    expect grid.within(at(0), 29).size == 1
    grid.remove(1)
    expect grid.within(at(0), 29).is_empty()
  }
}

test "sweeps don't take an old entry from a search that needs it" {
  route = routes[each(0..routes.size)]
  clock = TickingClock { readings_per_tick: each(1, 3) }
  with rider_grid.Stripes = rider_grid.new(street), Clock = take clock {
    Grid.open().add(1, at(route[0]))
    _ = race(3, thread => {
      grid = Grid.open()
      for x in route[1..] {
        match thread {
          0 => expect grid.within(at(0), 29).size == 1
          1 => {
            grid.move(1, at(x))
            _ = grid.sweep()
          }
          else => _ = grid.sweep()
        }
      }
    })

    for _ in 0..3 { _ = Clock.monotonic() }
    expect Grid.open().sweep() == 0
  }
}

test "the sweeps that moves make spare a racing search's entries, with a new horizon or a kept one" {
  clock = TickingClock { readings_per_tick: 1, tick: each(70us, 350us, 1ms, 5ms) }
  with rider_grid.Stripes = rider_grid.new(street), Clock = take clock {
    for rider in 1..=2 { Grid.open().add(rider, at(25)) }
    _ = race(3, thread => {
      grid = Grid.open()
      for x in [5, 25, 5] {
        if thread == 0 { expect grid.within(at(0), 29).size == 2 } else { grid.move(thread, at(x)) }
      }
    })
  }
}

test "a search that finds a cell empty doesn't hide its last rider or its next from another" {
  route = routes[each(0..routes.size)]
  with rider_grid.Stripes = rider_grid.new(street), Clock = TickingClock { readings_per_tick: 1 } {
    Grid.open().add(1, at(route[0]))
    _ = race(3, thread => {
      grid = Grid.open()
      for x in route[1..] {
        if thread == 0 { grid.move(1, at(x)) }
        expect grid.within(at(14 * thread), 29).size == 1
      }
    })
  }
}

test "a search that finds a cell empty doesn't hide a rider who crosses to another block" {
  narrow_cells = Layout { ..street, cell_side: 2 }
  with rider_grid.Stripes = rider_grid.new(narrow_cells),
      Clock = TickingClock { readings_per_tick: 1 } {
    Grid.open().add(1, at(25))
    _ = race(2, thread => {
      grid = Grid.open()
      if thread == 1 { grid.move(1, at(5)) }
      expect grid.within(at(25 * thread), 29).size == 1
    })
  }
}

test "of dispatchers who saw the same moving rider, exactly one gets them" {
  with rider_grid.Stripes = rider_grid.new(street) {
    Grid.open().add(1, at(5))
    sighting = Grid.open().within(at(5), 0)[0]
    wins = race(4, thread => {
      grid = Grid.open()
      grid.move(1, at(9 * thread))
      grid.claim(sighting) is not none
    })

    expect wins.count(has_won => has_won) == 1
  }
}

test "dispatchers at one corner each get a different rider, while any are left" {
  riders = each(2, 3)
  with rider_grid.Stripes = rider_grid.new(street) {
    for rider in 0..riders { Grid.open().add(rider, at(8 + rider)) }
    won = race(4, thread => {
      grid = Grid.open()
      if thread < 3 { return grid.claim_nearest(at(9), 29)?.rider }
      for rider in 0..riders { grid.move(rider, at(21 - 9 * rider)) }
      none
    })

    expect won.filter_map(rider => rider).sorted() == List.filled_by(riders, rider => rider)
  }
}

test "a rider whose offer has lapsed is in each search exactly once, however they move" {
  route = routes[each(0..routes.size)]
  cell_side = each(10, 2)
  with rider_grid.Stripes = rider_grid.new(Layout { ..street, cell_side }) {
    Grid.open().add(1, at(route[0]))
    _ = try Grid.open().offer_nearest(at(0), 29, 15s)
    expect Grid.open().within(at(0), 29).is_empty()
    sim.sleep(15s)
    _ = race(3, thread => {
      grid = Grid.open()
      if thread == 1 {
        for x in route[1..] { grid.move(1, at(x)) }
      } else {
        found = if thread == 0 { grid.within(at(0), 29) } else { grid.nearest(at(29), 1, 29) }
        expect found.size == 1 and route.has(found[0].position.x)
      }
    })
  }
}

test "of threads that answer one offer or take its moving rider at the deadline, one wins" {
  time = 1us * each(1, 3, 5, 100)
  with rider_grid.Stripes = rider_grid.new(street), Clock = TickingClock { readings_per_tick: 1 } {
    Grid.open().add(1, at(5))
    offer = try Grid.open().offer_nearest(at(0), 29, time)
    wins = race(4, thread => {
      grid = Grid.open()
      match thread {
        0 => _ = grid.accept(offer) catch :already_ended(1) { return false }
        1 => grid.decline(offer) catch :already_ended(1) { return false }
        2 => return grid.claim_nearest(at(0), 29) is not none
        else => grid.move(1, at(25))
      }

      true
    })

    (is_accepted, is_declined, is_taken) = (wins[0], wins[1], wins[2])
    expect not (is_accepted and (is_declined or is_taken))
    expect (Grid.open().look_up(1) is some(:claimed(_))) == (is_accepted or is_taken)
    expect time < 100us or is_accepted or is_declined
  }
}

test "dispatchers who leave a moving rider out never take them, and share out the others" {
  riders = each(2, 3)
  with rider_grid.Stripes = rider_grid.new(street) {
    for rider in 0..riders { Grid.open().add(rider, at(9 + rider)) }
    sighting = Grid.open().within(at(9), 0)[0]
    won = race(3, thread => {
      grid = Grid.open()
      if thread < 2 { return grid.offer_nearest(at(9), 29, 15s, [0])?.rider }
      for rider in 0..riders { grid.move(rider, at(11 - 3 * rider)) }
      none
    })

    expect won.filter_map(rider => rider).sorted() == List.filled_by(riders - 1, index => index + 1)
    expect Grid.open().claim(sighting)?.rider == 0
  }
}

test "of two releases while a moving rider signs off, one succeeds, and frees them only if it's first" {
  with rider_grid.Stripes = rider_grid.new(street) {
    Grid.open().add(1, at(5))
    held = try Grid.open().claim_nearest(at(5), 0)
    answers = race(5, thread => {
      grid = Grid.open()
      match thread {
        0 | 1 => grid.release(held) catch :already_released(1) { return false }
        2 => return grid.sign_off(1) is :claimed(_)
        3 => return not grid.within(at(0), 29).is_empty()
        else => grid.move(1, at(25)) catch :unknown_rider(1) { return false }
      }

      true
    })

    (was_on_ride, was_listed) = (answers[2], answers[3])
    expect answers[0] != answers[1] and not (was_on_ride and was_listed)
    expect Grid.open().look_up(1) is none
    Grid.open().add(1, at(5))
  }
}

test "a release finds its ride, and nobody else its rider, however often they leave and come back" {
  with rider_grid.Stripes = rider_grid.new(street) {
    Grid.open().add(1, at(5))
    held = try Grid.open().claim_nearest(at(5), 0)
    _ = Grid.open().sign_off(1)
    releases = each(0, 1, 2)
    wins = race(2 + releases, thread => {
      grid = Grid.open()
      match thread {
        0 => for x in [25, 5, 15] {
          grid.add(1, at(x))
          if x != 15 { _ = grid.sign_off(1) }
        }
        1 => expect grid.within(at(0), 29).is_empty() or releases > 0
        else => {
          grid.release(held) catch :already_released(1) { return false }
          return true
        }
      }

      false
    })

    expect wins.count(has_won => has_won) == min(releases, 1)
    expect (Grid.open().look_up(1) is some(:free(_))) == (releases > 0)
  }
}

test "once a moving rider has signed off, no call that begins lists them or takes them" {
  route = routes[each(0..routes.size)]
  with rider_grid.Stripes = rider_grid.new(street) {
    Grid.open().add(1, at(route[0]))
    sighting = Grid.open().within(at(0), 29)[0]
    signed_off = race(3, thread => {
      grid = Grid.open()
      if thread == 2 {
        for x in route[1..] {
          grid.move(1, at(x)) catch :unknown_rider(1) {}
        }

        return false
      }

      _ = grid.sign_off(1) catch :unknown_rider(1) { return false }
      expect grid.claim(sighting) is none and grid.within(at(0), 29).is_empty()
      expect grid.offer_nearest(at(0), 29, 15s) is none
      true
    })

    expect signed_off[0] != signed_off[1]
  }
}

test "an accept that races a signing off succeeds just when the answer is its claim" {
  time = 1us * each(1, 2, 3, 100)
  with rider_grid.Stripes = rider_grid.new(street), Clock = TickingClock { readings_per_tick: 1 } {
    Grid.open().add(1, at(5))
    offer = try Grid.open().offer_nearest(at(0), 29, time)
    claims = race(3, thread => {
      grid = Grid.open()
      match thread {
        0 => return grid.accept(offer).version catch :already_ended(1) { return none }
        1 => if grid.sign_off(1) is :claimed(held) {
          grid.release(held)
          return held.version
        }
        else => grid.move(1, at(25)) catch :unknown_rider(1) {}
      }

      none
    })

    expect claims[0] == claims[1] and Grid.open().within(at(0), 29).is_empty()
  }
}
