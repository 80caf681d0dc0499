// Which dots are heated for less time because they're warm, and how that fades.
import ../simulator { Simulator }
import ../thermal { Printer, Profile, Row }
import ./support/boards { print_with_tick }
import ./support/printing { advance, pause_for_a_minute, print, printer_with }
import ./support/slips { even_dots, first_dots, rows_at }

test "dots with warm neighbors get shorter full times, and white dots get none" {
  var simulator = Simulator.new(), printer = printer_with([first_dots(3), Row.white()])
  expect advance(edit printer, edit simulator) == :printing and printer.rows_left() == 1
  expect advance(edit printer, edit simulator) == :finished and not simulator.is_motor_powered

  // A cold dot would get 484 µs.
  expect simulator.paper[0].heat[..3] == [455, 426, 455]
  expect simulator.paper[0].heat[3..].sum() == 0 and simulator.paper[1].heat.sum() == 0
}

test "a row that's pushed just after the queue ran empty is still warm from the last two" {
  var simulator = Simulator.new(), printer = printer_with([Row.white()])
  expect print(edit printer, edit simulator) == :finished
  simulator.idle(10_000)
  for _ in 0..3 {
    printer.push(first_dots(1))
    expect print(edit printer, edit simulator) == :finished
    expect print(edit printer, edit simulator) == :finished
  }

  // The rows begin 527 and 6,250 µs apart. So the second dot has three levels from the one above
  // it, and the third has two from that one and one from the first.
  expect simulator.paper.map(line => line.heat[0]) == [0, 479, 393, 393]
}

test "a row that's pushed in the middle of another changes none of its times" {
  var simulator = Simulator.new(), printer = printer_with([first_dots(1)])
  simulator.schedule(200, :raise(:lid_open))
  expect print(edit printer, edit simulator) == :paused(:lid_open)
    and simulator.under_head[0] == 152

  printer.push(first_dots(1))
  simulator.apply(:clear(:lid_open))
  expect print(edit printer, edit simulator) == :finished
  expect simulator.paper.map(line => line.heat[0]) == [479, 422]
}

test "warmth goes by the clock as it reads" {
  // The second row really begins 2,027 µs after the first, before that has lost any of its heat.
  // The clock makes it 2,000 or 3,000.
  (first_at, micros) = each((100_000, 451), (100_990, 479))
  var simulator = Simulator.new(), printer = Printer.new(Profile { clock_tick_micros: 1000 })
  printer.feed(1)
  expect print_with_tick(edit printer, edit simulator, 1000) == :finished
  for at, row in rows_at([0, 1]) {
    simulator.idle(first_at + 2027 * at - simulator.clock)
    printer.push(row)
    expect print_with_tick(edit printer, edit simulator, 1000) == :finished
  }

  expect simulator.paper[2].heat[1] == micros
}

test "a resumed dot isn't shortened for a row above that has gone cold" {
  var simulator = Simulator.new(), printer = Printer.new()
  for _ in 0..2 { printer.push(even_dots(1)) }
  expect advance(edit printer, edit simulator) == :printing
  expect simulator.clock == 6250
  pause_for_a_minute(edit printer, edit simulator)
  expect print(edit printer, edit simulator) == :finished
  expect simulator.paper[1].heat[0] == 100 + 366
}

test "a resumed row's heat still fades from when it first began" {
  var simulator = Simulator.new(), printer = Printer.new()
  for _ in 0..2 { printer.push(even_dots(1)) }
  pause_for_a_minute(edit printer, edit simulator)
  expect print(edit printer, edit simulator) == :finished and simulator.paper[1].heat[0] == 479
}
