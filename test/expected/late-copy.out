  0.000  > elect n1
  0.000  > settle
  0.010  n1 leads term 1
  0.012  log 1 [0.010] tick
  0.068  > ann append milk
  0.068  > settle
  0.069  ann sends open to n1
  0.085  log 2 [0.078] ann opens session 2
  0.094  ann sends #1 to n1
  0.109  log 3 [0.097] ann#1 append milk: EXECUTED, added at 0
  0.111  ann hears #1: added at 0
  0.111  ann sends a receipt to n1
  0.118  log 4 [0.114] receipt from ann; frees #1
  0.173  > delay ann 1s
  0.173  > ann append eggs
  0.173  > wait 1ms
  0.174  ann sends #2 to n1
  0.174  > heal
  0.174  > settle
  0.474  ann resends #2 to n2
  0.489  ann resends #2 to n1
  0.499  log 5 [0.494] ann#2 append eggs: EXECUTED, added at 1
  0.500  ann hears #2: added at 1
  0.500  ann sends a receipt to n1
  0.515  log 6 [0.504] receipt from ann; frees #2
  1.187  log 7 [1.177] ann#2 append eggs: REFUSED, reply already received

request  edit         in the log                   client heard
ann#1    append milk  executed at 3                added at 0
ann#2    append eggs  executed at 5, refused at 7  added at 1

session  client  state
2        ann     live, with 0 saved replies

The list on every replica: [milk, eggs]
2 requests, 3 copies in the log: 2 executed, 0 replayed, 1 refused.
Every rule held.
