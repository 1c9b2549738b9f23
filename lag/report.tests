test "each number in a report has its thousands grouped" {
  probe = Probe { frame: 0, button: :a, is_release: false, delay: none }
  silent = List.filled(1000, probe)
  quick = List.filled(1233, Probe { ..probe, delay: 1000 })
  slow = [Probe { ..probe, delay: 1_234_567 }]
  expect LagReport { probes: silent }.summary(:a) == "no reaction in 1,000 probes"
  expect LagReport { probes: silent + quick + slow }.summary(:a)
    == "1,000 to 1,234,567 frames late in 1,234 of 2,234 probes"
}
