# wavelab

Shows how numerical schemes smear, ripple, delay or blow up a wave that travels round a ring.
