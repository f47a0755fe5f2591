fn charts() -> List<Text> {
  List.filled_by(95, n => chart_for(Char(u8(' ' + n))) else panic("no chart for character {n}"))
}

test "every printable ASCII character has a chart of its own" { expect Set.of(charts()).size == 95 }

test "every chart is a rectangle of seven to nine rows" {
  for chart in charts() {
    rows = chart.words().list()
    expect 7 <= rows.size <= 9 and rows.all(row => row.size == rows[0].size)
  }
}
