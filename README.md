# paid-parking

A command that checks parking citations against meter and phone payments, and says of each whether
to cancel, review or uphold it.
