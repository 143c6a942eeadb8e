test is_address {
  "http://10.0.0.7:8000"     => true
  "https://ann.mesh"         => true
  "http://[fd00::7]:80"      => true
  "http://"                  => false
  "http://:80"               => false
  "http://ann.mesh/admin?x=" => false
  "http://me@ann.mesh"       => false
  "file://ann"               => false
}
