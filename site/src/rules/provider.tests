test loudness {
  0   => :murmur
  14  => :murmur
  15  => :calling
  34  => :calling
  35  => :clamor
  59  => :clamor
  60  => :screaming
  100 => :screaming
}

test "each louder begging asks for more figs, less idling and a faster flight" {
  levels: List<Begging> = [:murmur, :calling, :clamor, :screaming]
  k = each(1..4)
  (softer, louder) = (levels[k - 1], levels[k])
  expect louder.figs_to_fetch > softer.figs_to_fetch
  expect louder.idle_seconds < softer.idle_seconds and louder.speed > softer.speed
}
