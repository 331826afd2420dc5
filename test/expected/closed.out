  0.000  > elect n1
  0.000  > settle
  0.010  n1 leads term 1
  0.012  log 1 [0.010] tick
  0.068  > ann append milk
  0.068  > settle
  0.069  ann sends open to n1
  0.085  log 2 [0.078] ann opens session 2
  0.094  ann sends #1 to n1
  0.109  log 3 [0.097] ann#1 append milk: EXECUTED, added at 0
  0.111  ann hears #1: added at 0
  0.111  ann sends a receipt to n1
  0.118  log 4 [0.114] receipt from ann; frees #1
  0.173  > deafen ann
  0.173  > ann close
  0.173  > wait 100ms
  0.174  ann sends close to n1
  0.183  log 5 [0.177] ann closes session 2
  0.183  n1 closes session 2 at log 5
  0.228  n3 closes session 2 at log 5
  0.232  n2 closes session 2 at log 5
  0.273  > heal
  0.273  > ann append eggs
  0.273  > settle
  0.474  ann sends close to n2
  0.482  ann sends close to n1
  0.491  log 6 [0.485] ann closes session 2: already gone
  0.498  ann sends open to n1
  0.515  log 7 [0.505] ann opens session 7
  0.521  ann sends #2 to n1
  0.535  log 8 [0.526] ann#2 append eggs: EXECUTED, added at 1
  0.545  ann hears #2: added at 1
  0.545  ann sends a receipt to n1
  0.556  log 9 [0.548] receipt from ann; frees #2

request  edit         in the log     client heard
ann#1    append milk  executed at 3  added at 0
ann#2    append eggs  executed at 8  added at 1

session  client  state
2        ann     closed at 5 on n1 n2 n3
7        ann     live, with 0 saved replies

The list on every replica: [milk, eggs]
2 requests, 2 copies in the log: 2 executed, 0 replayed, 0 refused.
Every rule held.
