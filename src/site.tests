import ./helpers { record_of, site_of }

const lines: List<Str> = [
  "A/1 above A/2",
  "A/2 matches B/1",
  "B/1 sample S 10 20",
  "C/1 cuts C/2",
  "A/1 matches C/2",
  "D/1 sample T 30 40",
]

test "a record that's taken back leaves no trace" {
  earlier = lines[..each(0..=lines.size)]
  var site = site_of(earlier)
  deposit_count = site.deposits.size
  site.add(Entry { label: :line(1), record: record_of(lines[each(0..lines.size)]) })
  site.take_back(deposit_count)
  expect site == site_of(earlier)
}
