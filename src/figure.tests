test text {
  294.4913, 4 => "294.4913"
  294.4913, 3 => "294.491"
  294.4913, 0 => "294"
  13.285, 2   => "13.29"
  13.2849, 2  => "13.28"
  38.9986, 2  => "39.00"
  99.95, 1    => "100.0"
  2.5, 0      => "3"
  1.0049, 3   => "1.005"
  0.4999, 0   => "0"
  0.0049, 2   => "0.00"
}

test nonzero_text {
  13.285, 2 => "13.29"
  0.5, 0    => "1"
  0.4999, 0 => "0.5"
  0.05, 0   => "0.1"
  0.0499, 0 => "0.05"
  0.005, 2  => "0.01"
  0.0049, 2 => "0.005"
  0.0001, 0 => "0.0001"
}
