import ./samples { mark, private_mark, route }

test "private marks and their routes are withheld, and other routes keep their marks" {
  var pool = Pool.new()
  pool.add(Chart { marks: [mark("a", :wreck, 0)], routes: [] })
  pool.add(Chart {
    marks: [
      private_mark("b", :wreck, 1),
      mark("c", :turn, 2),
      private_mark("d", :ground, 3),
      mark("e", :turn, 4),
    ],
    routes: [route("secret", [1, 2, 3]), route("open", [3, 1, 3])],
  })

  expect pool.marks.map(pooled => "{pooled.file}{pooled.mark.name}") == ["0a", "1c", "1e"]
  expect pool.routes == [PooledRoute { file: 1, route: route("open", [2, 1, 2]) }]
  expect pool.withheld == [
    Withheld { marks: 0, hazards: 0, routes: [] },
    Withheld { marks: 2, hazards: 1, routes: [0] },
  ]
}
