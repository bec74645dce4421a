// What the page calls things.
import ./shouts { Rule }

pub table name(rule: Rule) -> Str {
  :hide     => "Hide"
  :midway   => "Midway"
  :triangle => "Triangle"
  :chase    => "Chase"
  :wander   => "Wander"
}

pub table cry(rule: Rule) -> Str {
  :hide     => "Keep one between you and the other!"
  :midway   => "Stand midway between your two!"
  :triangle => "Make a triangle with your two!"
  :chase    => "Chase a ribbon!"
  :wander   => "Wander about!"
}
