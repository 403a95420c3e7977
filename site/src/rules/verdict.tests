test describe_camps {
  []        => "no camps"
  [4]       => "one camp of 4"
  [3, 3]    => "camps of 3 and 3"
  [5, 3, 2] => "camps of 5, 3 and 2"
}
