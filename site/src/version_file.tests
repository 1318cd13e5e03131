import ../../share/traverse { Traverse }

test "any version's file reads back whole, and each figure is a bare number" (
  version: ShownVersion,
  suspects: List<Int>,
  off: List<Int>,
) {
  text = spreadsheet(rows(version, suspects, off))
  expect not text.has('"') and not text.has('\'')

  Traverse { stride, legs } = version.traverse
  lines = csv.rows(text, ',')[1..]
  expect lines.size == legs.size
  for at, line in lines {
    figures = line[..6].map(cell => cell.to_float() else panic("{cell} isn't a number"))
    expect figures[..4] == [
      F64(at + 1),
      F64(legs[at].bearing.azimuth) / 10.0,
      F64(legs[at].paces),
      F64(legs[at].paces * stride.units) / 100.0,
    ]
    expect line[..6].map(cell => cell.cut('.').1?.size else 0) == [0, 1, 0, 2, 2, 2]
    expect not line.has("-0.00")
  }
}
