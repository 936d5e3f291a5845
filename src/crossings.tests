import ./network { Millis }
import ./network_file { Entry, NetworkFile }
import ./report
import ./routes
import ./samples { example, file_of }

fn lines(file: NetworkFile) -> List<Text> {
  net = file.to_network()
  unfinished(Grid.on_old_settings(net)).map(crossing => report.crossing_line(net, crossing))
}

fn pair(top: (List<Millis>, List<Millis>), fed: (List<Millis>, List<Millis>)) -> NetworkFile {
  file_of([
    Entry { id: "top", old_ms: top.0, new_ms: top.1 },
    Entry { id: "fed", fed_by: "top", old_ms: fed.0, new_ms: fed.1 },
  ])
}

test "a pair that crosses is listed until it has finished" {
  start = Grid.on_old_settings(example())
  expect unfinished(start).map(crossing => report.crossing_line(start.net, crossing)) == [
    "crossing: north feeds mill: north first is 400 ms short at 1000 A, "
      + "mill first is 200 ms short at 12000 A",
  ]

  expect unfinished(routes.plan(start, :retune, Set(), 4).outcome(start)).is_empty()
}

test "a pair doesn't cross if either one can go first, with exactly the margin" {
  expect lines(pair(([2, 2], [1, 2]), ([1, 0], [0, 1]))).is_empty()
  expect lines(pair(([2, 1], [2, 2]), ([1, 0], [0, 1]))).is_empty()
  expect lines(pair(([2, 1], [1, 2]), ([1, 0], [0, 1]))).size == 1
}

test "each figure is the largest, at the first listed current that has it" {
  var file = pair(([9, 9, 9, 1, 1], [8, 6, 6, 5, 5]), ([8, 8, 8, 0, 0], [0, 0, 0, 4, 4]))
  file.fault_currents_amps = [50, 40, 30, 20, 10]
  expect lines(file)
    == ["crossing: top feeds fed: top first is 3 ms short at 40 A, fed first is 4 ms short at 20 A"]
}

test "the longest times and margin don't overflow" {
  most = Int.max_value()
  expect lines(pair(([most, 1], [1, most]), ([most - 1, 0], [0, most - 1])))[0]
    .contains("top first is {most - 1} ms short")

  var file = pair(([most, most], [most, most]), ([0, 0], [0, 0]))
  file.margin_ms = most
  expect lines(file).is_empty()
}
