// A low-power link layer that learns when each sleeping neighbor will next listen.

pub module
