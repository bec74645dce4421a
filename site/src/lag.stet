// A real GPU takes a while to answer, and the person may do more meanwhile. A test's GPU has always
// answered before the test's next step, so a test makes it late through this port.

pub port Lag {
  added_ms() -> u16
}

pub data NoLag {}

pub NoLag is Lag {
  fn added_ms(self) -> u16 { 0 }
}
