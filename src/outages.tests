// One character for each second: ! where an outage begins, x while it lasts and . otherwise.
fn Outages.timeline(edit self, seconds: Int) -> Text {
  var line = ""
  for second in 0..seconds {
    time = 1s * second
    line.push(if @advance(time) { '!' } else if @is_down(time) { 'x' } else { '.' })
  }

  line
}

test "planned outages may be out of order, overlap or have no length" {
  planned = [
    Outage { start: 8s, length: 0s },
    Outage { start: 1s, length: 5s },
    Outage { start: 2s, length: 1s },
  ]
  var outages = Outages.new(planned, none, random.new(1))
  expect outages.timeline(10) == ".!!xxx..!." and outages.count == 3
}

test "random outages come about as often as asked" {
  var outages = Outages.new([], RandomOutages { mean_uptime: 90s, length: 10s }, random.new(1))
  line = outages.timeline(100_000)
  expect 900 < outages.count < 1100 and 8000 < line.count("x") < 10_000
}
