test read_figure {
  "108"                    => 108
  "65.5"                   => 65.5
  "65,5"                   => 65.5
  " 65,0 "                 => 65
  ".5"                     => 0.5
  "104.25"                 => none
  "104.20"                 => none
  "1,040"                  => none
  "1,0.4"                  => none
  "65."                    => none
  "."                      => none
  ""                       => none
  "+65"                    => none
  "-65"                    => none
  "6 5"                    => none
  "1e2"                    => none
  "65 cm"                  => none
  "6.½"                    => none
  "9999999999999999999999" => none
}
