fn are_one(a: Str, b: Str) -> Bool { of(a) == of(b) }

test are_one {
  "Free? [Monday]", "Free?  [9-11]"                 => true
  "Monday", "Weekends"                              => true
  "Skill 1", "skill 12"                             => true
  "Skills", "Skills2"                               => true
  "Topic #1", "Topic (2)"                           => true
  "1st choice", "22nd choice"                       => true
  "First choice", "Second Choice"                   => true
  "First-choice topic", "3rd-choice topic"          => true
  "Which topic is first?", "Which topic is second?" => true
  "Choice one", "Choice two"                        => true
  "Free? [Monday]", "Free online? [Monday]"         => false
  "Free? [Monday]", "Tuesday"                       => false
  "Skills [Art]", "Skills"                          => false
  "Free [here] [Monday]", "Free [online] [Monday]"  => false
  "1. Skills you have", "2. Skills you want"        => false
  "First choice", "Last choice"                     => false
  "C++ skills", "C skills"                          => false
  "C# skills", "C skills"                           => false
  "Topics 👍", "Topics 👎"                          => false
}
