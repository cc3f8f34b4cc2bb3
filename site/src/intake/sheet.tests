// The claims on matching a question to its column take this function's word for it.
test is_same_heading {
  "Need", "nEED"                               => true
  "Études", "ÉTUDES"                           => true
  "Work | study\r\nplans", "Work  study plans" => true
  "Need", "Needs"                              => false
  "Financial need", "Need"                     => false
  "Essay 1", "Essay 2"                         => false
  "Résumé", "Resume"                           => false
  "", "Need"                                   => false
}
