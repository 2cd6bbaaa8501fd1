test "two roles meet only if a scene has them both" {
  play = Play { script: scripts[0], chart: charts[0] }
  expect play.chart[3].has(0) and play.chart[3].has(5) and play.meets(5, 0)
  expect not play.chart.any(scene => scene.has(0) and scene.has(3)) and not play.meets(0, 3)
  expect not play.meets(0, 0)
}

test "in every chart, each role goes on stage and has someone to share with" {
  play = Play { script: scripts[0], chart: charts[each(0..charts.size)] }
  role = each(0..cast_size)
  expect play.chart.any(scene => scene.has(role))
  expect roles.any(other => other != role and not play.meets(role, other))
}
