import ./chart { Kind }
import ./samples { mark, private_mark, route }

fn pool_of(charts: [Chart]) -> Pool {
  var pool = Pool.new()
  for chart in charts { pool.add(chart) }
  pool
}

test "two boats' marks and routes become one chart" {
  first = Chart {
    marks: [
      mark("Nordre bøye", :turn, 0),
      mark("Innseiling Røst", :approach, 100),
      mark("Vrak", :wreck, 50),
    ],
    routes: [route("Hjem", [0, 1])],
  }

  second = Chart {
    marks: [mark("RØST", :approach, 102), mark("BØYE", :turn, 3), mark("VRAK", :wreck, 70)],
    routes: [route("INN", [1, 0]), route("HJEM", [0, 1])],
  }

  combined =
    combine(pool_of([first, second]), :old, Limits { marks: 9, routes: 9, stops: 9 }, 10_000)
  expect combined.chart.marks == [
    mark("VRAK", :wreck, 50),
    mark("VRAK#2", :wreck, 70),
    mark("N BØYE", :turn, 0),
    mark("RØST", :approach, 100),
  ]
  expect combined.chart.routes == [route("HJEM", [2, 3]), route("HJEM#2", [3, 2])]
}

test "a place that two boats have beats one that a single boat marked three times" {
  first = Chart {
    marks: [
      mark("A", :ground, 0),
      mark("A", :ground, 1),
      mark("A", :ground, 2),
      mark("B", :ground, 50),
    ],
    routes: [],
  }

  second = Chart { marks: [mark("C", :ground, 51)], routes: [] }
  combined =
    combine(pool_of([first, second]), :old, Limits { marks: 1, routes: 0, stops: 0 }, 10_000)
  expect combined.chart.marks == [mark("B", :ground, 50)]
}
