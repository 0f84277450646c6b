# wakeup

A low-power link layer for snow stations. It learns when each sleeping neighbor will next listen,
and shortens its wake-up calls as far as clock drift allows.
