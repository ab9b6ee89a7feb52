Test points probed: 4 of 6

Net GND is probed at 1 of its 2 test points.
  TP2: its pad is too small for any probe; no via of its net is within reach

Net RESET has no probe.
  TP4: its pad is in or too close to keep-out U1; via V2 is in or too close to keep-out U1

Net XTAL has no probe, as it has no test point.
