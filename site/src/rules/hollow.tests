fn quality_of(liters: Liters, exposure: Percent) -> Int { Hollow { liters, exposure }.quality() }

test quality_of {
  40, 0    => 100
  40, 50   => 60
  40, 100  => 20
  10, 0    => 10
  30, 0    => 70
  70, 0    => 70
  100, 0   => 40
  100, 100 => 8
}
