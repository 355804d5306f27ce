test "it keeps its other entries as it shrinks" {
  var map = ElasticMap<Int, Int>.new()
  for key in 0..2000 { map.put(key, -key) }
  for key in 0..2000 {
    if key % 1000 != 999 { expect map.remove(key) == -key }
  }

  expect map.entries == Map.of_pairs([(999, -999), (1999, -1999)]) and map.peak < 1000
}
